#!/bin/sh
# Runs the built program on a script of thousands of pages, and on lines of absurd length.
set -eu

awk 'BEGIN {
  for (scene = 1; scene <= 20000; scene++) {
    printf "INT. ROOM %d\n\nRain.\n\nACTOR %d\n(softly)\n", scene, scene
    for (i = 0; i <= scene % 97; i++) printf "w%d ", ++words
    printf "\n\n"
  }
}' > long
"$PROGRAM" long > out
grep -o 'w[0-9][0-9]*' long > typed
grep -o 'w[0-9][0-9]*' out > printed
cmp typed printed
grep -q '^20000\. INT\. ROOM 20000$' out

million() { head -c 1000000 /dev/zero | tr '\0' "$1"; echo; }
{ million A; million z; } > wide
"$PROGRAM" wide > out
[ "$(tr -cd z < out | wc -c)" -eq 1000000 ]
awk 'length > 60 { exit 1 }' out
