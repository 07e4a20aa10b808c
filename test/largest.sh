#!/bin/sh
# Runs the largest inputs that the machine has room for through each command, and then one too large.
set -eu

max_code=16777184
max_drawing=8388608

# Runs a command that has to exit with 1, and to say this.
expect_refusal() {
  message=$1
  shift
  code=0
  "$PROGRAM" "$@" > out 2> err || code=$?
  [ "$code" = 1 ] && grep -qF -- "$message" err || { echo "$*: exit $code: $(cat err)"; exit 1; }
}

# Each of these calls becomes a whole bundle, so this many fill the code space exactly.
awk 'BEGIN { for (i = 0; i < 524286; i++) print "a" i ": call a" (i + 1); print "a524286: halt" }' > calls.s
"$PROGRAM" assemble calls.s -o calls
"$PROGRAM" rewrite calls -o fenced
[ "$(wc -c < fenced)" -eq $max_code ]
[ "$("$PROGRAM" verify fenced)" = "accepted: 524,287 bundles" ]
head -c $max_drawing /dev/zero > drawing
"$PROGRAM" run fenced drawing > result
cmp drawing result

"$PROGRAM" list fenced > fenced.s
"$PROGRAM" assemble fenced.s -o again
cmp fenced again

# The most instructions that there can be.
head -c $max_code /dev/zero > traps
"$PROGRAM" rewrite traps -o same
cmp traps same
"$PROGRAM" verify traps

echo 'call a0' | cat - calls.s > more.s
"$PROGRAM" assemble more.s -o more
expect_refusal "with its masks, the code doesn't fit" rewrite more -o unused

echo halt >> fenced.s
expect_refusal "the code doesn't fit" assemble fenced.s -o unused

echo >> traps
expect_refusal 'only has room for 16,777,184 bytes' verify traps

echo >> drawing
expect_refusal 'only has room for 8,388,608 bytes' run fenced drawing
[ ! -e unused ]
