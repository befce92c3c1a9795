#!/bin/sh
# Runs the built program, $PROGRAM, on depots with the most trains allowed.
set -eu

# Fails unless the file out has this line, give or take the spaces between its columns.
expect_line() {
  tr -s ' ' < out | grep -qxF -- "$1" || { echo "expected '$1', but got:"; head -40 out; exit 1; }
}

equal_trains() {
  for name in A B C D E F G H I; do echo "train $name 100"; done
}

# Two parallel stacks give 93944 orders of nine, and one gives the Catalan number 4862.
{ equal_trains; echo 'siding S1 900'; echo 'siding S2 900'; } | "$PROGRAM" - > out
expect_line 'Possible departure orders: 93944 of 362880'
expect_line 'S1 siding 900 m 89082 4862'

# With room for one train on each of seven tracks, just the orders that start with the last arrival
# are impossible, and there are 8! of them. Every arrangement has to be ruled out for each.
{ equal_trains; for n in 1 2 3 4 5 6 7; do echo "loop L$n 1${n}0"; done; } | "$PROGRAM" - > out
expect_line 'Possible departure orders: 322560 of 362880'

# Thousands of tracks don't slow the search, even when none of them is any use to the first train.
{
  echo 'train Long 9000'
  equal_trains | head -8
  seq 100 5000 | sed 's/.*/siding S& &/'
} | "$PROGRAM" - > out
expect_line 'Possible departure orders: 40320 of 362880'

# The search's depth doesn't grow with the number of tracks that the trains could use.
{ equal_trains; seq 200000 | sed 's/.*/loop L& 100/'; } | "$PROGRAM" - > out
expect_line 'Possible departure orders: 362880 of 362880'

# However many lengths are rounded, one line gives them all.
{ equal_trains; seq 200000 | sed 's/.*/loop L& 100004mm/'; } | "$PROGRAM" - > out
{ printf 'Exact lengths: '; seq -s ', ' -f 'loop L%.0f 100004mm' 200000; } > expected
sed -n 3p out | cmp - expected

# These counts came from a separate program that tried every sequence of moves.
"$PROGRAM" - > out <<'END'
train A 200.19
train B 72.36
train C 110
train D 82
train E 200.19
train F 54
train G 110
train H 94.5
train I 72.36
siding S1 310.19
siding S2 200
loop L1 280
END
expect_line 'Possible departure orders: 215830 of 362880'
expect_line 'S1 siding 310.19 m 190699 25131'
expect_line 'L1 loop 280 m 184633 31197'
expect_line 'S2 siding 200 m 150698 65132'

# A loop and a siding of the same length lose different orders.
"$PROGRAM" - > out <<'END'
train A 200.19
train B 72.36
train C 110
train D 82
train E 200.19
train F 54
train G 110
train H 94.5
train I 72.36
loop V2 300
siding V1 300
END
expect_line 'Possible departure orders: 65032 of 362880'
expect_line 'V2 loop 300 m 63448 1584'
expect_line 'V1 siding 300 m 63390 1642'

# Nine trains fill the longest siding to the millimeter. With one more on the last train, just the
# order that needs all nine on it at once is lost.
long_trains() {
  for name in A B C D E F G H; do echo "train $name 1111111mm"; done
  printf 'train I %s\nsiding S1 10000000mm\nmain-line no\n' "$1"
}

long_trains 1111112mm | "$PROGRAM" - > out
expect_line 'Possible departure orders: 4862 of 362880'
long_trains 1111113mm | "$PROGRAM" - > out
expect_line 'Possible departure orders: 4861 of 362880'

overnight_trains() {
  hour=15
  for name in A B C D E F G H I; do echo "train $name 100 $hour:00"; hour=$((hour + 1)); done
  echo 'departures 29:00 30:00 31:00 32:00 33:00 34:00 35:00 36:00 37:00'
}

# Nine trains spend the night on nine tracks, so every order needs every track.
{ overnight_trains; seq 9 | sed 's/.*/loop L& 1&0/'; } | "$PROGRAM" - > out
expect_line 'Possible departure orders: 362880 of 362880'
expect_line 'L9 loop 190 m 362880 0'
expect_line 'L1 loop 110 m 362880 0'

{ overnight_trains; seq 200000 | sed 's/.*/loop L& 100/'; } | "$PROGRAM" - > out
expect_line 'Possible departure orders: 362880 of 362880'
expect_line 'L1 loop 100 m 0 362880'

# These counts also came from a separate program that tried every move.
"$PROGRAM" - > out <<'END'
train A 200.19 20:00
train B 72.36 20:30
train C 110 21:00
train D 82 21:30
train E 200.19 22:00
train F 54 22:30
train G 110 23:00
train H 94.5 23:30
train I 72.36 24:10
departures 22:00 23:20 29:00 29:20 29:40 30:00 30:20 30:40 31:00
min-stay 45
siding S1 310.19
siding S2 200
loop L1 280
loop L2 250
END
expect_line 'Possible departure orders: 100771 of 362880'
expect_line 'S1 siding 310.19 m 97476 3295'
expect_line 'L1 loop 280 m 91530 9241'
expect_line 'L2 loop 250 m 77470 23301'
expect_line 'S2 siding 200 m 61658 39113'
