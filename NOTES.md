# Notes

## Rules that must always hold
1. A claim that isn't withdrawn stands exactly when all its premises stand and all objections to it
   are defeated. In all these rules, a withdrawn statement counts as defeated for the others.
2. Nothing is decided by going in a circle. Mutual objections with no outside answer stay in dispute,
   and so do claims that only need each other.
3. The order of the papers never changes the agenda.
4. Putting the same words again, against a statement that already faces them, never changes a
   verdict, even with other spacing, punctuation, case or accents. It counts as a repeat, or the papers
   are refused.
5. No objection gets lost. A mark that can't be read, or that points at nothing, stops the agenda. So
   does a quotation, unless it's of something that a member put or withdrew, under a name that it
   really has.
6. Every proposal that doesn't stand is shown with its unanswered challenges, and with the
   disagreements that hold it up, unless it's withdrawn. Nothing is challenged or held up through a
   withdrawn statement.
7. The agenda gives members' own words, under their own names.
8. Two proposals with different names are never listed as one.
9. A statement is withdrawn exactly when everyone who put it has withdrawn it. Nobody can withdraw
   another's objection, even by repeating it first.
10. The changes are exactly the differences between the two rounds' verdicts, and `--new` alters nothing
    else in the agenda.
11. Quoting with `>` changes no verdict, and credits the quoter with nothing. A quotation of a whole mark
    that's in the papers is never refused, even if it's wrapped afresh at spaces or hyphens, except as
    "Limits" in README.md says.

## Other rules

### Reading a paper
- An `Author:` line begins a line, outside any mark, in any case and with any spacing. A blank one
  counts as the paper's one line. In the middle of a line it's prose, so keep each paper in a file of
  its own.
- A word processor's line or page break begins a line too, but line numbers don't count it. So an
  `Author:` line or a quoted line may begin just after one.
- A paper may have no marks, and a member may object to their own statement.
- `needs` and `against` can't be names.
- A name may be broken after any hyphen or dash, with any blanks or empty lines at the break. It ends at
  the hyphen if a comma comes next, or `needs` or `against` and then a name. In a quotation, a space
  after the hyphen counts as a break too, since wrapping afresh turns line breaks into spaces.
- A statement's words also count as beginning with links if a comma comes after a link, as in
  `needs a, against b:`. A withdrawal's words may begin with anything.
- A file that's named twice counts once, but `a.txt` and `./a.txt` are two papers that repeat each other.

### Repeats
- Two marks aren't repeats if their links would only be the same once they were taken to be repeats. So
  a name that's reused within a circle, with links to other names than before, may stop the agenda.
- A statement credits every author who put it. Its name and words are those of its first mark, by name,
  file and line, or of its first proposal if it has one. Its `Against:` line has the names that this
  mark used, which may be those of repeats.

### Quotations
- Only the line that a mark opens on says whether it's a quotation. So a quotation may end on a line with
  no `>`. And if a member's own mark ends on a line that begins with `>`, a mark that opens later on that
  line is a quotation.
- Braces on a quoted line follow the usual rules, so half of a mark is a mistake there too.
- Control characters count as invisible in a quoted line's margin and in a quotation's words.
- A quotation's words are otherwise compared as a repeat's are, and its kind doesn't count. Its original
  may be in the quoter's own paper.

### The agenda
- A standing objection is an item only if it holds up a proposal. Otherwise it's listed with the other
  statements.
- A withdrawn statement is an item only if a proposal needs it, at any depth, with nothing else
  withdrawn on the way. The proposal itself mustn't be withdrawn either.
- Items that hold up the most proposals come first. In a tie, unanswered challenges come first, then
  withdrawn premises, then deadlocks. Statements are in order of their names, and one with several goes
  by the name that sorts first. A proposal's challenges come nearest first.
- Withdrawals on one line of a paper are listed in order of their words, and exact copies there once.
- A round's changes go in order of names, with the proposals first. If every file after `--new` also
  comes before it, nothing has changed.
- A mark's words are kept, but wrapped afresh, and control characters are printed as U+FFFD. Names are
  printed in lower case, without invisible characters.

### Mistakes
- Mistakes are reported in stages, and a stage is only reached if those before it found none:
  1. Whatever can't be read in a paper.
  2. Unknown names.
  3. Names that clash.
  4. Near repeats, proposals that would become one, and withdrawals that aren't allowed.
  5. Quotations with no original.
  6. With `--new`, the mistakes of the earlier papers alone.
- A mark gets one line if it nearly repeats the first mark, by name, file and line, to put its
  letters and digits against one of its targets. The line names the first such target, as this mark
  wrote it. So the line may fall on the mark that was written earlier. If both the spelling and the
  links differ, it speaks of the spelling.
- In the same way, a proposal gets one line if its name isn't that of its statement's first proposal.
- A withdrawal gets one line for each statement that it may not withdraw, under the first name that it
  used for it. If several members have yet to withdraw it, the line names the one whom its entry
  would credit first.
