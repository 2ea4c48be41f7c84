#!/bin/sh
# 2,000 posts are each dropped on their way to bo.
set -eu

{
  printf 'hosts ann bo\nhold ann bo\n'
  seq 1 2000 | awk '{ print "post ann number " $0; print "drop ann bo" }'
  echo "release ann bo"
} | "$PROGRAM" run > story

# Each is answered by a wait that counts it.
test "$(grep -c '^  ann waits for bo ' story)" = 2000
grep -qF 'to store the first of 2,000 posts, or' story

# They're all acknowledged after the release.
seq 1 2000 > numbers
sed -n '/^> release/,$s/^  ann acknowledges "number \([0-9]*\)".*/\1/p' story | diff numbers -
