#!/bin/sh
# Runs the built program, $PROGRAM, in an empty folder.
set -eu

# 20,000 posts, half of them taken by a sole survivor, all reach the hosts that return.
{
  echo "hosts ann bo cy"
  seq 1 10000 | sed 's/^/post ann number /'
  echo "off ann bo"
  seq 10001 20000 | sed 's/^/post cy number /'
  printf 'off cy\non ann bo\non cy\nread bo\n'
} > long
"$PROGRAM" run long > out
grep -qF 'ann and bo wait for cy (off)' out
seq 1 20000 > expected
sed -n 's/^  [0-9]*\. \[[a-z]*\] number //p' out | diff expected -

code=0
echo "off ann" | "$PROGRAM" run 2> err || code=$?
test "$code" = 2
grep -qF 'line 1' err

"$PROGRAM" random a b c d e f g h --steps 20000 > out
test "$(tail -n 12 out | grep -c ': available, ')" = 8

"$PROGRAM" random a b c d e f g h --steps 20000 --retire 5 > out
test "$(tail -n 12 out | grep -c ': available, ')" = 3

# Retiring the sole survivor loses its 10,000 posts, and keeps the others.
sed 's/^on cy$/retire cy/' long | "$PROGRAM" run > out
sed -n -e 's/^  [0-9]*\. \[ann\] number //p' out > told
sed -n 's/^  Lost: \[cy\] number //p' out >> told
diff expected told

# All that these random runs print is pinned, seed for seed.
for seed in $(seq 1 20); do "$PROGRAM" random --steps 300 --seed "$seed"; done > out
test "$(cksum < out)" = "301506033 744405"

# So is all that these scripts print. They're the lines of random runs that retire a host.
for seed in $(seq 1 20); do
  echo "hosts ann bo cy dee" > script
  "$PROGRAM" random --steps 300 --retire 1 --seed "$seed" | sed -n 's/^> //p' >> script
  "$PROGRAM" run script --seed "$seed"
done > out
test "$(cksum < out)" = "3170385532 624841"

# 2,000 posts are each dropped on their way to bo, and are all acknowledged after the release.
{
  printf 'hosts ann bo\nhold ann bo\n'
  seq 1 2000 | awk '{ print "post ann number " $0; print "drop ann bo" }'
  echo "release ann bo"
} | "$PROGRAM" run > out
seq 1 2000 > expected
sed -n '/^> release/,$s/^  ann acknowledges "number \([0-9]*\)".*/\1/p' out | diff expected -

# Each of those posts was answered by a wait that counts it.
test "$(grep -c '^  ann waits for bo ' out)" = 2000
grep -qF 'to store the first of 2,000 posts, or' out
