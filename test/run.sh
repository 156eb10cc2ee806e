#!/bin/sh
# Tries the built program, $PROGRAM, in an empty folder.
set -eu

"$PROGRAM" --seed 1 < /dev/null > first
"$PROGRAM" --seed 1 < /dev/null > second
cmp first second
grep -q Ashby first
