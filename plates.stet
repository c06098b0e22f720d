// Tracks what every well in a stack of laboratory plates contains, and how it got there.
