#!/bin/sh
# A long random run ends with every remaining host available.
set -eu

"$PROGRAM" random a b c d e f g h --steps 20000 > none_retired
test "$(tail -n 12 none_retired | grep -c ': available, ')" = 8

"$PROGRAM" random a b c d e f g h --steps 20000 --retire 5 > five_retired
test "$(tail -n 12 five_retired | grep -c ': available, ')" = 3
