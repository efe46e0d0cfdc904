#!/bin/sh
# Runs the built program, $PROGRAM, through a steward's day. It starts in an empty folder.
set -eu

# Runs the program, and compares what it prints, with its lines joined by spaces.
expect_output() {
  expected=$1
  shift
  "$PROGRAM" "$@" > out
  printed=$(paste -sd ' ' out)
  [ "$printed" = "$expected" ] || { echo "$*: expected '$expected', but got '$printed'"; exit 1; }
}

expect_output '' create preserve --side 1024
expect_output 'meadow 1048576 woodland 0 wetland 0 scrub 0 total 1048576' area preserve
expect_output 'meadow 1048576' patch preserve 10,10
expect_output '130816 cells changed to scrub' paint preserve scrub 0,0 512,512 0,512
expect_output '10240 cells changed to wetland' paint preserve wetland 0,300 1024,300 1024,310 0,310
expect_output 'meadow 0 woodland 0 wetland 100 scrub 100 total 200' area preserve 0,290 10,310
expect_output 'scrub 44850' patch preserve 0,200
"$PROGRAM" check preserve > out
expect_output '1048576 cells changed to woodland' paint preserve woodland 0,0 1024,0 1024,1024 0,1024
"$PROGRAM" check preserve > out
grep -qx 'squares 1' out
grep -qx 'tree-pages 0' out
