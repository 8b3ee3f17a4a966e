#!/bin/sh
# Runs the built program, $PROGRAM, on its longest game and on rough input.
set -eu

expect_text() {
  grep -qF -- "$1" out || { echo "expected '$1', but got: $(tail -n 20 out)"; exit 1; }
}

# The deepest search on both sides, on a river chosen at random. Its number is on the first line.
"$PROGRAM" --black expert --brown expert < /dev/null > out
head -n 1 out
test "$(grep -c ' plays ' out)" = 32
test "$(tail -n 3 out | grep -c 'Placed 16 = .* + 0 in the river')" = 2
tail -n 1 out | grep -Eq "wins|draw"

# A huge line, bytes that aren't text, CR LF, and a last line with no ending.
{
  head -c 10000000 /dev/zero | tr '\0' 'a'
  printf '\n\377\376\nhelp\r\npreview 25\r\nc3'
} | "$PROGRAM" --river 1 > out
test "$(grep -c 'Type a cell' out)" = 2
expect_text 'Shift +25'
expect_text 'Black plays c3.'
test "$(awk 'length > 80' out)" = ''

# Input that can't be read is an error, and not the end of input.
code=0
"$PROGRAM" --river 1 < . > /dev/null 2> out || code=$?
test "$code" = 1
expect_text 'standard input'

# The prompt comes out before the program waits for an answer, even through a pipe.
mkfifo answers
"$PROGRAM" --river 1 < answers | while read -r line; do
  echo "$line"
  case $line in *'to play'*) echo quit > answers ;; esac
done > out &
exec 3> answers
wait
expect_text 'The game is left unfinished.'
