#!/bin/sh
# Runs the built program, $PROGRAM, through a steward's day. It starts in an empty folder.
set -eu

# Runs the program, and compares what it prints, with its lines joined by spaces.
expect_output() {
  expected=$1
  shift
  "$PROGRAM" "$@" > out
  printed=$(paste -sd ' ' out)
  [ "$printed" = "$expected" ] || { echo "$*: expected '$expected', but got '$printed'"; exit 1; }
}

expect_output '' create preserve --side 1024
expect_output 'meadow 1048576 woodland 0 wetland 0 scrub 0 total 1048576' area preserve
expect_output 'meadow 1048576' patch preserve 10,10
