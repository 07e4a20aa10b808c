#!/bin/sh
# Runs the largest inputs that the machine has room for through each command, and then one too large.
set -eu

max_code=16777184
max_drawing=8388608

# Runs a command that has to exit with 1, and to say this.
expect_refusal() {
  message=$1
  shift
  code=0
  "$PROGRAM" "$@" > out 2> err || code=$?
  [ "$code" = 1 ] && grep -qF -- "$message" err || { echo "$*: exit $code: $(cat err)"; exit 1; }
}

# Each of these calls becomes a whole bundle, so this many fill the code space exactly.
awk 'BEGIN { for (i = 0; i < 524286; i++) print "a" i ": call a" (i + 1); print "a524286: halt" }' > calls.s
"$PROGRAM" assemble calls.s -o calls
"$PROGRAM" rewrite calls -o fenced
[ "$(wc -c < fenced)" -eq $max_code ]
[ "$("$PROGRAM" verify fenced)" = "accepted: 524,287 bundles" ]
head -c $max_drawing /dev/zero > drawing
"$PROGRAM" run fenced drawing > result
cmp drawing result

"$PROGRAM" list fenced > fenced.s
"$PROGRAM" assemble fenced.s -o again
cmp fenced again

# In a strict form each store takes two bundles, and the pad fills the one that's left. The last
# store strays.
awk 'BEGIN { for (i = 0; i < 262142; i++) print "store8 [r2], r1"; print "store8 [r0], r1" }' > stores.s
echo 'pad 31' | cat stores.s - > full.s
"$PROGRAM" assemble full.s -o full
"$PROGRAM" rewrite --strict full -o strict
[ "$("$PROGRAM" verify strict)" = "accepted: 524,287 bundles" ]
expect_refusal 'stray store to 40000000' run strict drawing --original full
grep -qxF 'in the original at 100ffff8: store8 [r0], r1' err
expect_refusal 'stray store to 40000000' run strict drawing --start 10ffff80 --max-steps 5 --original full
expect_refusal "it can't start at 10ffffa0" run strict drawing --start 10ffffa0

# Neither leaves room for another store: one has a bundle for its check, and the other has none.
for source in stores.s full.s; do
  echo 'store8 [r2], r1' | cat $source - > more.s
  "$PROGRAM" assemble more.s -o more
  "$PROGRAM" rewrite more -o ordinary
  expect_refusal "with its masks, the code doesn't fit" rewrite --strict more -o unused
  expect_refusal 'past the end of the original' run ordinary drawing --original more
done

# The most instructions that there can be.
head -c $max_code /dev/zero > traps
"$PROGRAM" rewrite traps -o same
cmp traps same
"$PROGRAM" verify traps
expect_refusal 'in the original at 10000000: trap' run same drawing --original traps
expect_refusal 'in the original at 10ffffdf: trap' run same drawing --start 10ffffdf --original traps
expect_refusal "it can't start at 10ffffe0" run same drawing --start 10ffffe0

echo 'call a0' | cat - calls.s > more.s
"$PROGRAM" assemble more.s -o more
expect_refusal "with its masks, the code doesn't fit" rewrite more -o unused
expect_refusal "with its masks, the code doesn't fit" rewrite --strict more -o unused

echo halt >> fenced.s
expect_refusal "the code doesn't fit" assemble fenced.s -o unused

echo >> traps
expect_refusal 'only has room for 16,777,184 bytes' verify traps
expect_refusal "same: it wasn't rewritten from traps" run same drawing --original traps
expect_refusal "traps: it wasn't rewritten from same" run traps drawing --original same

# An original that can't be read is reported, even if the plugin is too large.
"$PROGRAM" run traps drawing --original missing 2>&1 | grep -qxF 'fence: missing: no such file or folder'

echo >> drawing
expect_refusal 'only has room for 8,388,608 bytes' run fenced drawing
[ ! -e unused ]
