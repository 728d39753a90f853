#!/bin/sh
# Checks that the time grows in step with the input. Each run here takes a small fraction of its
# limit if it does, and several times the limit if it grows with the square.
set -eu

# Prints a text, which may have octal escapes, a number of times.
repeat() { yes "$(printf "$1")" | head -n "$2" | tr -d '\n'; }

# Formats the file `in` as the file `out`, with 3 seconds of CPU time.
format_quickly() {
  what=$1
  shift
  (ulimit -t 3; exec "$PROGRAM" "$@" in > out) || { echo "too slow, or failed: $what"; exit 1; }
}

expect_checksum() {
  [ "$(cksum < out)" = "$1" ] || { echo "the output has changed: $what"; exit 1; }
}

man='\360\237\221\250'
joiner='\342\200\215'

{ repeat A 400000; echo; repeat a 400000; echo; } > in
format_quickly 'a long name over a long speech' --lines 6
expect_checksum '2813261235 2331446'

{ repeat "$man$joiner" 99999; repeat "$man" 1; echo; } > in
format_quickly 'joined emoji'
expect_checksum '3152724873 707313'
