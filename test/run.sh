#!/bin/sh
# Tries the built program, $PROGRAM, in an empty folder.
set -eu

# The same seed gives the same game.
"$PROGRAM" --seed 1 --play neither < /dev/null > first
"$PROGRAM" --seed 1 --play neither < /dev/null > second
cmp first second

# The printed accounts add up: a company's tolls in a round are the sum of its own column, its total
# is the sum of its rounds, and its cash is its capital and tolls, less the announced works.
sed 's/£//g; s/,//g' first | awk '
  / builds / { builder = $1 }
  /It costs/ { works[builder] += $3 }
  / builds a wharf / { works[builder] += $NF }
  /^[0-9]t / {
    split($0, cell, /  +/)
    if (sub(/^won /, "", cell[6])) won["Canal"] += cell[6]
    if (sub(/^won /, "", cell[7])) won["Road"] += cell[7]
  }
  /^Tolls:/ {
    if ($3 + 0 != won["Canal"] || $5 + 0 != won["Road"]) wrong = 1
    won["Canal"] = won["Road"] = 0; rounds++; tolls["Canal"] += $3; tolls["Road"] += $5
  }
  /^(Canal|Road) +[0-9]/ { if ($3 != tolls[$1] || $4 != works[$1] || $5 != $2 + $3 - $4) wrong = 1 }
  END { exit wrong || rounds != 10 || tolls["Canal"] == 0 || tolls["Road"] == 0 }'

# The computer beats an idle player from either side.
yes done | head -n 10 > idle
"$PROGRAM" --seed 2 < idle | tail -n 1 | grep -q 'Road company wins'
"$PROGRAM" --seed 18446744073709551615 --play road < idle | tail -n 1 | grep -q 'Canal company wins'

# With the last word, it charges all it can on a line that it has just built.
"$PROGRAM" --seed 133 --play neither < /dev/null |
  sed -n '/^== Round 6 of 10: Canal has the last word/,/^Tolls:/p' > turn
grep -q '^Canal builds C6, Dudley - c6, at a toll of 24\.$' turn
grep -q '^Tolls: Canal £2,822,' turn

# A million places and bytes that aren't text are refused, and a course over every site is surveyed.
# A build with no places then finds that course too dear.
{
  printf build
  yes ' A' | head -n 1000000 | tr -d '\n'
  printf '\n\377\000\n'
  printf survey
  awk 'BEGIN {
    for (row = 1; row <= 9; row++)
      for (i = 0; i < 15; i++) printf " %c%d", 97 + (row % 2 ? i : 14 - i), row
  }'
  printf '\nbuild\n'
} | "$PROGRAM" --seed 1 > out
grep -q 'No free course' out
grep -q "That isn't a command" out
grep -q 'for 134 miles' out
price=$(sed -n 's/^It would cost \(.*\) for 134 miles.*/\1/p' out)
grep -q "^That costs $price, and you have" out
