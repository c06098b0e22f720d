#!/bin/sh
# Checks that a whole campaign's contributors are listed in seconds.
set -eu

out=dist/campaigns
stet build --lib c plates.stet -o $out
c++ -std=c++17 -Wall -Wextra -Werror -O2 -iquote $out hosts/cpp/campaign_test.cpp \
  $out/libplates.a -pthread -o $out/campaign_test
$out/campaign_test
