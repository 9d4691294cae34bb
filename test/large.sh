#!/bin/sh
# Runs the built program, $PROGRAM, on debates of about 100,000 marks, in shapes that would make a
# careless algorithm recurse too deeply or take hours.
set -eu

write_paper() { { echo 'Author: Ane'; awk -v n=100000 "BEGIN { $1 }"; } > paper; }

# Takes an awk program that prints the marks, and the counts that the agenda should give.
check() {
  write_paper "$1"
  "$PROGRAM" paper > agenda
  grep -qx "Statements: $2" agenda || { echo "expected $2, but got: $(head -5 agenda)"; exit 1; }
}

# Takes such a program, how many mistakes there should be, and how each of their lines ends.
check_refused() {
  write_paper "$1"
  code=0
  "$PROGRAM" paper > agenda 2> errors || code=$?
  [ "$code" = 1 ] && [ ! -s agenda ] && [ "$(grep -c "$3\$" errors)" = "$2" ] &&
    [ "$(wc -l < errors)" -eq $(($2 + 1)) ] ||
    { echo "expected $2 mistakes, but got exit $code and: $(tail -2 errors)"; exit 1; }
}

# A chain of objections, each answered by the next.
check 'print "{proposal s0: Buy.}"
  for (i = 1; i < n; i++) print "{objection s" i " against s" i - 1 ": No.}"' \
  '50000 standing, 50000 defeated, 0 in dispute'

# One deadlock that everything is in.
check 'for (i = 0; i < n; i++) print "{claim s" i " against s" (i + 1) % n ": No.}"
  print "{proposal p needs s0: Buy.}"' \
  '0 standing, 0 defeated, 100001 in dispute'

# A proposal that needs everything, and one objection to all of that.
check 'printf "{proposal p needs"; for (i = 0; i < n; i++) printf " s" i; print ": Buy.}"
  printf "{objection o against"; for (i = 0; i < n; i++) printf " s" i; print ": No.}"
  for (i = 0; i < n; i++) print "{claim s" i ": Yes.}"' \
  '1 standing, 100001 defeated, 0 in dispute'

# A chain and its repeat under other names, where each merge waits for the one before.
check 'print "{proposal a0: Buy.} {objection b1 against a0: No.} {objection a1 against a0: No.}"
  for (i = 2; i < n / 2; i++) {
    print "{objection a" i " against a" i - 1 ": No.} {objection b" i " against b" i - 1 ": No.}"
  }' \
  '25000 standing, 25000 defeated, 0 in dispute'

# The same, with one objection that names them all.
check 'print "{proposal a0: Buy.} {objection b1 against a0: No.} {objection a1 against a0: No.}"
  for (i = 2; i < n / 2; i++) {
    print "{objection a" i " against a" i - 1 ": No.} {objection b" i " against b" i - 1 ": No.}"
  }
  printf "{objection a against"; for (i = 1; i < n / 2; i++) printf " a" i " b" i; print ": Hush.}"' \
  '2 standing, 49999 defeated, 0 in dispute'

# Many proposals, each with an objection of its own.
check 'for (i = 0; i < n / 2; i++) print "{proposal p" i ": Buy.} {objection o" i " against p" i ": No.}"' \
  '50000 standing, 50000 defeated, 0 in dispute'

# One objection that's put again and again under its own name, and answered as often.
check 'print "{proposal p: Buy.}"
  for (i = 0; i < n / 2; i++) print "{objection o against p: No.} {rebuttal r" i " against o: " i "}"' \
  '50001 standing, 1 defeated, 0 in dispute'

# Objections that all nearly repeat one another, over two statements.
check_refused 'print "{proposal p: Buy.} {proposal q: Rent.}"
  for (i = 0; i < n / 2; i++) print "{claim s" i ": Yes.} {objection o" i " against p, q, s" i ": No.}"' \
  49999 'repeat its links exactly, or reword it'

# One objection to everything, which is nearly repeated for each of its targets.
check_refused 'printf "{objection a against"; for (i = 0; i < n / 2; i++) printf " s" i; print ": No.}"
  for (i = 0; i < n / 2; i++) print "{claim s" i ": Yes.} {objection o" i " against s" i ": No.}"' \
  50000 'repeat its links exactly, or reword it'

# Objections that differ only in their punctuation, of which the first has a great deal.
check_refused 'print "{proposal p: Buy.}"
  printf "{objection a against p: No"; for (i = 0; i < 4 * n; i++) printf "?"; print "}"
  for (i = 0; i < n; i++) {
    signs = i
    for (d = 0; d < 10; d++) gsub(d, substr("#$%()*+/<=", d + 1, 1), signs)
    print "{objection o" i " against p: No " signs "}"
  }' \
  100000 'copy the words exactly or reword them'

# Proposals that would all become one.
check_refused 'print "{claim save: Save.}"
  for (i = 0; i < n; i++) print "{proposal p" i " against save: Buy it.}"' \
  99999 'use one name, or reword one'

# One withdrawal of everything that a proposal needs.
check 'printf "{proposal p needs"; for (i = 0; i < n; i++) printf " s" i; print ": Buy.}"
  printf "{withdraw"; for (i = 0; i < n; i++) printf " s" i; print ": No.}"
  for (i = 0; i < n; i++) print "{claim s" i ": Yes.}"' \
  '0 standing, 1 defeated, 0 in dispute, 100000 withdrawn'

# One objection with many names, which is withdrawn by each of them.
check 'print "{proposal p: Buy.}"
  for (i = 0; i < n / 2; i++) print "{objection o" i " against p: No.} {withdraw o" i ": Yes.}"' \
  '1 standing, 0 defeated, 0 in dispute, 1 withdrawn'

# The same, but another member has put it too.
printf 'Author: Jon\n{objection z against p: No.}\n' > other
code=0
"$PROGRAM" paper other > agenda 2> errors || code=$?
[ "$code" = 1 ]
[ "$(grep -c 'all who put it must withdraw it$' errors)" = 50000 ]

# A second round in which one withdrawal changes every verdict of a chain.
write_paper 'print "{proposal s0: Buy.}"
  for (i = 1; i < n; i++) print "{objection s" i " against s" i - 1 ": No.}"'
printf 'Author: Ane\n{withdraw s99999: Yes.}\n' > other
"$PROGRAM" paper --new other > agenda
[ "$(grep -c '): was .*, now ' agenda)" = 100000 ]

# An answer that quotes that whole chain, wrapped afresh, and all on one line too.
{ echo 'Author: Jon'; awk 'NR > 1 { sub(/: /, ":\n> > "); print "> " $0 }' paper; sed '1d; s/^/>/' paper | tr -d '\n'; } > other
"$PROGRAM" paper other > agenda
grep -qx 'other: Jon, 0 marks' agenda
grep -qx 'Statements: 50000 standing, 50000 defeated, 0 in dispute' agenda

# Many misquotations of one long objection, and of an answer to it that has many names.
check_refused 'print "{proposal p: Buy.}"
  printf "{objection o against p:"; for (i = 0; i < n; i++) printf " No."; print "}"
  for (i = 0; i < n / 2; i++) print "{objection r" i " against o: Yes.}"
  for (i = 0; i < n / 2; i++) print "> {objection o against p: No.} {objection r" i " against p: Yes.}"' \
  100000 'quote it in full, or delete its braces'

# Many withdrawals, each quoted with its name wrapped at the hyphen.
check 'for (i = 0; i < n / 2; i++) {
    print "{claim s-" i ": Yes.} {withdraw s-" i ": No.}\n> {withdraw s-\n> " i ": No.}"
  }' \
  '0 standing, 0 defeated, 0 in dispute, 50000 withdrawn'
