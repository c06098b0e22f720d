# plates

A model of what every well in a stack of laboratory plates contains, for a C++ program to call.
SPEC.md describes it, and NOTES.md has its rules.
