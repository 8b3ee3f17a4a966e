#!/bin/sh
# Runs the built program, $PROGRAM, on real files. It checks that nothing is written unasked, and
# tries a kill, the deepest review, odd names and sizes, and a kept file that changes during play.
set -eu

# Without --game or save, nothing is written.
printf 'c3\nundo\nq\n' | "$PROGRAM" --river 1 > /dev/null
test "$(ls -A)" = ''

# A game that's killed after five moves have been seen has them all, and ends as an unbroken one.
"$PROGRAM" --river 7 --black expert --brown expert --game whole.txt < /dev/null > whole.out &
mkfifo shown
"$PROGRAM" --river 7 --black expert --brown expert --game killed.txt < /dev/null > shown &
victim=$!
exec 3< shown
seen=0
while [ "$seen" -lt 5 ] && read -r line <&3; do
  case $line in *' plays '*) seen=$((seen + 1)) ;; esac
done
kill -KILL "$victim"
seen=$((seen + $(grep -c ' plays ' <&3 || true)))
wait
test "$(wc -w < killed.txt)" -ge $((6 + seen))
"$PROGRAM" --game killed.txt < /dev/null > killed.out
cmp whole.txt killed.txt
test "$(tail -n 3 killed.out)" = "$(tail -n 3 whole.out)"

# The deepest review, of a whole game. Its input can't be read, which it never notices.
"$PROGRAM" --review whole.txt --judge expert < . > out
printf 'Black gave nothing away.\nBrown gave nothing away.\n' | cmp - out

# A name may lead anywhere, and needn't be text.
mkdir below
odd=$(printf 'caf\351')
(cd below && printf 'save ../up.txt\nsave %s\n' "$PWD/$odd" | "$PROGRAM" --river 7 > /dev/null)
cmp up.txt "below/$odd"
"$PROGRAM" --game "below/$odd" < /dev/null | grep -qF 'Taken up after 0 moves.'

# A record may have any amount of white space, up to 10,000 bytes in all.
{ cat up.txt; head -c $((10000 - 3 - $(wc -c < up.txt))) /dev/zero | tr '\0' '\n'; echo e5; } > long.txt
test "$(wc -c < long.txt)" = 10000
"$PROGRAM" --game long.txt --brown human < /dev/null | grep -qF 'Taken up after 1 move.'

# Anything longer is refused, even a device or a pipe that never ends.
head -c 10000000 /dev/zero > huge.txt
for option in --game --review; do
  for name in huge.txt /dev/zero /dev/stdin; do
    code=0
    yes 2> /dev/null | "$PROGRAM" "$option" "$name" > out 2> error || code=$?
    test "$code" = 1
    test ! -s out
    grep -qF "$name: it's over the limit of 10,000 bytes" error
  done
done

# Plays e5 in a game that's kept in g, after running a command that puts something else there.
play_after() {
  rm -rf g typed shown && mkfifo typed shown
  "$PROGRAM" --river 7 --brown human --game g < typed > shown &
  exec 4> typed 3< shown
  while read -r line <&3; do case $line in *'to play'*) break ;; esac; done
  rm g && "$@"
  echo e5 >&4 && exec 4>&-
  cat <&3 > out
  wait $!
}

# What's huge or endless is left alone, and the game doesn't wait for a pipe.
for target in huge.txt /dev/zero; do
  play_after ln -s "$target" g
  test "$(head -n 1 out)" = "Couldn't save to g, which now holds something else."
done
test "$(wc -c < huge.txt)" = 10000000
for make in mkfifo mkdir; do
  play_after "$make" g
  test "$(head -n 1 out)" = "Couldn't save to g."
done

# A link that leads nowhere counts as a missing file.
play_after ln -s linked.txt g
test "$(head -n 1 out)" = 'Black plays e5.'
test "$(tail -n 1 linked.txt)" = e5
