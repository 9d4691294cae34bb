#!/bin/sh
# Runs the built program, $PROGRAM, on the example papers, as README.md does.
set -eu
cp -R "$(dirname "$0")/../example" .

"$PROGRAM" example/*.txt > agenda
grep -qx 'buy-press (proposal): in dispute' agenda
grep -qx 'mend-roof (proposal): standing' agenda
grep -qx 'rent-press (proposal): defeated' agenda
grep -qx '1. Unanswered challenge to available' agenda
grep -qx '2. Deadlock: demand, glut' agenda

"$PROGRAM" example/miren.txt example/jon.txt example/ane.txt example/jon.txt | cmp - agenda

# Each of README.md's commands runs, and prints what README.md shows.
readme="$(dirname "$0")/../README.md"
mkdir tmp
ln -s "$PROGRAM" tmp/margin
grep '^    tmp/margin ' "$readme" > commands
sh -e commands > printed
grep -qx 'buy (proposal): standing' printed
sed -n '/^    buy-press (proposal): in/,/^$/s/^    //p; /^    CHANGES/,/^$/s/^    //p' "$readme" > shown
[ -s shown ]
if grep -vxFf printed shown; then exit 1; fi

# An answer from outside breaks the deadlock.
cat > iker.txt <<'END'
Author: Iker Olano
{rebuttal orders against glut: We hold signed orders for 70,000 litres.}
END
"$PROGRAM" example/*.txt iker.txt | grep -qx 'buy-press (proposal): standing'

# So does a withdrawal, and a second round says so.
cat > jon2.txt <<'END'
Author: Jon Agirre
{withdraw glut, rent-press: Ane has convinced me.}
END
"$PROGRAM" example/*.txt --new jon2.txt > second
sed -n '/^CHANGES THIS ROUND$/,/^$/p' second > changes
cmp changes - <<'END'
CHANGES THIS ROUND
------------------
buy-press (proposal): was in dispute, now standing
rent-press (proposal): was defeated, now withdrawn
demand (claim): was in dispute, now standing
glut (objection): was in dispute, now withdrawn

END

# An agenda that's lost isn't passed off as written.
if [ -w /dev/full ]; then
  code=0
  "$PROGRAM" example/*.txt > /dev/full 2> errors || code=$?
  [ "$code" = 3 ]
  grep -q 'the agenda is incomplete' errors
fi
