#!/bin/sh
# 20,000 posts, half of them taken by a sole survivor, and then an outage.
set -eu

{
  echo "hosts ann bo cy"
  seq 1 10000 | sed 's/^/post ann number /'
  echo "off ann bo"
  seq 10001 20000 | sed 's/^/post cy number /'
  printf 'off cy\non ann bo\non cy\nread bo\n'
} > script
seq 1 20000 > numbers

# If the survivor returns, they all reach the others.
"$PROGRAM" run script > returned
grep -qF 'ann and bo wait for cy (off)' returned
sed -n 's/^  [0-9]*\. \[[a-z]*\] number //p' returned | diff numbers -

# Retiring it instead loses its 10,000 posts, and keeps the others.
sed 's/^on cy$/retire cy/' script | "$PROGRAM" run > retired
sed -n 's/^  [0-9]*\. \[ann\] number //p' retired > kept
sed -n 's/^  Lost: \[cy\] number //p' retired > lost
cat kept lost | diff numbers -
