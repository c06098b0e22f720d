#!/bin/sh
# Checks that a whole campaign's contributors are listed in seconds.
set -eu
. test/shared/build.sh

run campaign_test -O2
