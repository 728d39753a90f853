#!/bin/sh
# Runs the built program on a script of thousands of pages, and on lines of absurd length.
set -eu

awk 'BEGIN {
  for (scene = 1; scene <= 20000; scene++) {
    printf "INT. ROOM %d\n\nRain.\n\nACTOR %d\n(softly)\n", scene, scene
    for (i = 0; i <= scene % 97; i++) printf "w%d ", ++words
    printf "\n\n"
  }
}' > long
"$PROGRAM" long > out
grep -o 'w[0-9][0-9]*' long > typed
grep -o 'w[0-9][0-9]*' out > printed
cmp typed printed
grep -q '^20000\. INT\. ROOM 20000$' out

# One actor's sides have just that scene's words, on the page that the whole list gives.
"$PROGRAM" --numbered --only speakers long > list
page=$(grep -A 1 '^19982\. INT\. ROOM 19982$' list | sed -n 's/^ *page //p')
"$PROGRAM" --numbered --sides 'actor 19982' --only pages long > out
word=$(grep -A 2 '^ACTOR 19982$' long | grep -o 'w[0-9][0-9]*')
printf '\n%60s\n\n19982. INT. ROOM 19982\n\nRain.\n\n%33s\n%24s\n%10s%s\n' \
  "$page." 'ACTOR 19982' '(softly)' '' "$word" > expected
cmp expected out

# With a break above each heading, every scene is on the page that has its own number.
sed 's/^INT/===\nINT/' long > acts
"$PROGRAM" --numbered acts > out
grep -o 'w[0-9][0-9]*' out | cmp typed -
sed -n 's/^ *page //p' out > printed
seq 20000 | cmp printed -

million() { head -c 1000000 /dev/zero | tr '\0' "$1"; echo; }
{ million A; million z; } > wide
"$PROGRAM" wide > out
[ "$(tr -cd z < out | wc -c)" -eq 1000000 ]
awk 'length > 60 { exit 1 }' out
