#!/bin/sh
# Checks that the time grows in step with the input. Each run here takes a small fraction of its
# limit if it does, and several times the limit if it grows with the square.
set -eu

# Prints a text, which may have octal escapes, a number of times.
repeat() { yes "$(printf "$1")" | head -n "$2" | tr -d '\n'; }

# Formats the file `in` as the file `out`, with 3 seconds of CPU time.
format_quickly() {
  what=$1
  shift
  (ulimit -t 3; exec "$PROGRAM" "$@" in > out) || { echo "too slow, or failed: $what"; exit 1; }
}

# Checks an output that's too long to keep here against what cksum gave for it: a CRC and a size in
# bytes. If you mean to change that output, run the lines that make it by hand and read it. Then
# paste in the new checksum, which this prints, and bring the comment above it up to date.
expect_checksum() {
  actual=$(cksum < out)
  [ "$actual" = "$1" ] || { echo "the output has changed: $what now gives '$actual'"; exit 1; }
}

man='\360\237\221\250'
joiner='\342\200\215'

{ repeat A 400000; echo; repeat a 400000; echo; } > in
format_quickly 'a long name over a long speech' --lines 6
# The whole name, on 2,105 pages that say (CONTINUED) and the top of one more. Then the speech, as
# far as page 4,963, with (MORE) and the name cut short. Then the list, with the whole name.
expect_checksum '2813261235 2331446'

{ repeat "$man$joiner" 99999; repeat "$man" 1; echo; } > in
format_quickly 'joined emoji'
# 3,334 rows of action, with 30 emoji on each but the last. Then a list in which nobody speaks.
expect_checksum '3152724873 707313'

# Long runs of whatever may be read again for each row or page: letters, words, spaces, extensions,
# dashes, and each way to make one endless grapheme. Each is tried as every kind of line.
em_dash='\342\200\224'
accent='\314\201'
vowel_sign='\340\244\203'
jamo='\341\204\200'
conjunct='\340\244\225\340\245\215'
skin_tone='\360\237\217\275'
flag_letter='\360\237\207\246'
{ repeat a 1000000; echo; } > speech
for unit in A 'A ' ' ' '(1)' '(A)' ')' "$accent" "$vowel_sign" "$jamo" "$conjunct" "$skin_tone" \
  "$flag_letter" "$man$joiner" A- "$em_dash"; do
  # The letters in front get a name cut short. Else one that takes no room is on every page in full.
  { repeat A 200; repeat "$unit" $((1000000 / $(printf "$unit" | wc -c))); echo '(V.O.)'; } > line
  for mark in . ! @ '~' '^' '>'; do
    { printf 'ANN\nHello.\n%s' "$mark"; cat line speech; } > in
    format_quickly "$mark$unit" --lines 6
  done
done

# Rows that end early, at a dash, with much that takes no room on each side of it.
{ repeat "a$(repeat "$accent" 5000)-$(repeat "$accent" 5000)$(repeat b 59)" 200; echo; } > in
format_quickly 'dashes among accents'
[ "$(tr -cd - < out | wc -c)" -eq 200 ]

# A name that's repeated in full, over a speech of many lines.
{ printf A; repeat ' ' 2000000; echo B; yes 'a' | head -n 500000; } > in
format_quickly 'a name with a wide gap' --lines 6

# Many scenes, of which many are kept, for many names.
awk 'BEGIN { for (n = 1; n <= 100000; n++) printf ".A\nN%d\na\n\n", n % 10000 }' > in
format_quickly 'numbered sides' --lines 6 --numbered $(seq -f '--sides=N%g' 1 2 9999)
[ "$(grep -c '^ *page ' out)" -eq 50000 ]

# Many breaks: in a row, and all through the speech of a long name. Then one long break.
{ echo a; yes '===' | head -n 500000; echo b; } > in
format_quickly 'a run of breaks'
[ "$(tr -cd '\f' < out | wc -c)" -eq 2 ]

{ printf @; repeat A 400000; echo; yes "$(printf '===\n~a')" | head -n 200000; } > in
format_quickly 'a long name over many breaks'
[ "$(grep -c '(MORE)' out)" -eq 100000 ]

{ echo a; repeat = 5000000; printf '\nb\n'; } > in
format_quickly 'a long break'
[ "$(tr -cd '\f=' < out | wc -c)" -eq 2 ]
