#!/bin/sh
# Checks that the built program, $PROGRAM, gives advice within five seconds.
set -eu

# Plays the moves and asks one question, with five seconds of processor time for both.
ask() {
  (ulimit -t 5; cat moves - | "$PROGRAM" --seed 179 --play both > out)
}

# Of 200 games that were built up at random, this was the slowest to advise on. The road leads the
# last round, with ten lines against nine.
tr ';' '\n' > moves <<END
build e2 D E;toll all 7;done
build c4 B H;toll all 7;done
build D B;toll all 6;done
build c6 C;toll all 6;done
build k7 F;toll all 8;done
build G H;toll all 8;done
build E j5;toll all 8;done
build B e8;toll all 8;done
build F D;toll all 8;done
build n6 G;toll all 6;done
build F G;toll all 8;done
build G H;toll all 8;done
build l7 m7;wharf b6;wharf c6;wharf f6;wharf j7;wharf k5;wharf k6;wharf n6;toll all 7;done
build m7 n7;wharf m7;toll all 7;done
build h3 i3;wharf h3;wharf i3;toll all 6;done
build g3 h3;toll all 6;done
build g5 h5;toll all 1;done
build j3 k3;wharf j3;toll all 0;done
build h7 i7;wharf h7;wharf i7;toll all 1
END

echo advise all | ask
grep -q '^If Canal then changes one toll, 28 is best, and earns £2,716.$' out

# A line that's named a million times counts once.
{ printf advise; yes ' R10' | head -n 1000000 | tr -d '\n'; } | ask
grep -q '^If Canal then changes one toll' out

# A course over every site is valued over all ten rounds.
: > moves
awk 'BEGIN {
  printf "appraise"
  for (row = 1; row <= 9; row++)
    for (i = 0; i < 15; i++) printf " %c%d", 97 + (row % 2 ? i : 14 - i), row
}' | ask
grep -q 'for 134 miles' out
grep -q '^At a toll of .* by round 10' out
