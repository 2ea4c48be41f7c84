#!/bin/sh
# A script that's wrong exits with 2, and names the line.
set -eu

code=0
echo "off ann" | "$PROGRAM" run 2> error || code=$?
test "$code" = 2
grep -qF 'line 1' error
