# Notes

## Open questions about the spec
- Should a name be allowed to end with a hyphen, or to have a `>`? Both are allowed, and each leaves a
  case in which a wrapped mark can be read in two ways, so that rule 13 can fail:
  - In a list with no commas, as in `against plan- b`, a quotation is read as naming `plan-b`. And if
    `against special-needs b` is broken at its hyphen, `needs b` is read as a link. A comma avoids both.
  - A name's `>` that wrapping moves to the start of a line is taken for a leading sign. So is one that's
    all of a mark's words.

## Rules that must always hold
1. A claim that isn't withdrawn stands exactly when all its premises stand and all objections to it
   are defeated. In all these rules, a withdrawn statement counts as defeated for the others.
2. Nothing is decided by going in a circle: mutual objections with no outside answer stay in dispute.
3. The order of the papers never changes the agenda.
4. Putting the same words again, against a statement that already faces them, never changes a
   verdict, even with other spacing, punctuation, case or accents. It counts as a repeat, or the papers
   are refused.
5. No objection gets lost. A mark that can't be read, or that points at nothing, stops the agenda. So
   does a quotation, unless it's of something that a member put or withdrew, under a name that it
   really has.
6. Every proposal that doesn't stand is shown with its unanswered challenges, and with the
   disagreements that hold it up, unless it's withdrawn. Nothing is challenged or held up through a
   withdrawn statement.
7. Members are quoted in their own words, under their own names.
8. Two proposals with different names are never listed as one.
9. A statement is withdrawn exactly when everyone who put it has withdrawn it. Nobody can withdraw
   another's objection, even by repeating it first.
10. The changes are exactly the differences between the two rounds' verdicts, and `--new` alters nothing
    else in the agenda.
11. Quoting another member's marks with `>` changes no verdict, and credits the quoter with nothing.
12. Papers with no quoted line give the same agenda as before there were quotations, to the letter,
    unless they're refused for a near repeat in another spelling, or for a colon before a mark's links,
    or a name is broken after a hyphen.
13. Quoting a whole mark that's in the papers, wrapped afresh at spaces or hyphens, is never refused.

## Other rules
- A claim is defeated when an objection to it stands, or when a premise that it needs is defeated.
- Claims that only need each other don't stand. They stay in dispute.
- An unanswered challenge is an objection that isn't defeated, to a proposal or to any premise under
  it. So a reply that's itself in dispute doesn't yet count as an answer.
- A name may be marked twice only for a repeat. With other words or links, it's a mistake. It's one
  too if the two marks' links would only be the same once the marks were taken to be repeats. So a
  name that's reused within a circle, with links to other names than before, may stop the agenda.
- Repeats make one statement, which credits every author. An answer to any of them answers them all.
  It's named and quoted from its first mark, by name, file and line, or from its first proposal if it
  has one. Its `Against:` line has the names that this mark used, which may be those of repeats.
- Two marks that aren't against anything stay separate if their names differ, even with the same words.
- Every deadlock is an item of the agenda, including a circle of premises. A standing objection is an
  item only if it holds up a proposal. Otherwise it's listed with the other statements.
- A withdrawn statement is an item only if a proposal needs it, at any depth, with nothing else
  withdrawn on the way. The proposal itself mustn't be withdrawn either.
- Items that hold up the most proposals come first. In a tie, unanswered challenges come first, then
  withdrawn premises, then deadlocks. Statements are in order of their names, and one with several goes
  by the name that sorts first. A proposal's challenges come nearest first.
- The agenda keeps a mark's words, but wraps them afresh. Control characters are shown as U+FFFD.
- A file that's named twice counts once, but `a.txt` and `./a.txt` are two papers that repeat each other.
- A statement's words also count as beginning with links if a comma comes after a link, as in
  `needs a, against b:`. A withdrawal's words may begin with anything.
- A name may be broken after any hyphen or dash, with any blanks or empty lines at the break. It ends at
  the hyphen if a comma comes next, or `needs` or `against` and then a name. In a quotation, a space
  after the hyphen counts as a break too, since wrapping afresh turns line breaks into spaces.
- `needs` and `against` can't be names. Names are printed in lower case, without invisible characters.
- An `Author:` line begins a line, outside any mark, in any case and with any spacing. A blank one
  counts as the paper's one line. A word processor's line or page break begins a line too, but line
  numbers don't count it. In the middle of a line it's prose, so keep each paper in a file of its own.
- A member may object to their own statement, and a paper may have no marks.
- Unknown or clashing names are only reported once every mark can be read. Near repeats, proposals
  that would become one, and withdrawals that aren't allowed are reported together once no name is
  unknown or clashes.
- A mark gets one line if it nearly repeats the first mark, by name, file and line, to put its
  letters and digits against one of its targets. The line names the first such target, as this mark
  wrote it. So the line may fall on the mark that was written earlier. If both the spelling and the
  links differ, it speaks of the spelling.
- In the same way, a proposal gets one line if its name isn't that of its statement's first proposal.
- A withdrawal gets one line for each statement that it may not withdraw, under the first name that it
  used for it. If several members have yet to withdraw it, the line names the one whom its entry
  would credit first.
- Withdrawals on one line of a paper are listed in order of their words, and exact copies there once.
- A round's changes go in order of names, with the proposals first.
- A file may be the only one after `--new` and also come before it. Then nothing has changed.
- With `--new`, mistakes in all the papers together come first. Only if there are none are the earlier
  papers tried alone.
- A `>` just after a word processor's line or page break begins a quoted line too, which then runs to
  the end of the numbered line. Control characters count as invisible in a quoted line's margin and in
  a quotation's words.
- Only the line that a mark opens on says whether it's a quotation. So a quotation may end on a line with
  no `>`. And if a member's own mark ends on a line that begins with `>`, a mark that opens later on that
  line is a quotation.
- Braces on a quoted line follow the usual rules, so half of a mark is a mistake there too.
- A quotation is compared with its original as a repeat would be, but `>` signs and spaces don't count,
  since wrapping afresh can move a `>` to the start of a line, or break a line inside a word. The original
  may be in any paper, even the quoter's. A quotation's kind doesn't count.
- Quotations are compared with their originals last, once the papers have no other mistake.
