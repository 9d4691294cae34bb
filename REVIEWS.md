# Reviews

## 2027-01-09, at c4af212

One bug found. The program wasn't changed.

### Bug: an answered objection comes back if it's repeated with other quotation marks

    ane.txt    Author: Ane
               {proposal buy: Buy the press.}
               {rebuttal paint against rust: That is only paint.}
    jon.txt    Author: Jon
               {objection rust against buy: The "new" press is rusty.}
    miren.txt  Author: Miren
               {objection again against buy: The ‘new’ press is rusty.}

**Right answer:** `again` is a repeat of `rust`, so `paint` answers it and `buy` stands. SPEC.md says
that repeating an objection never changes the result, and NOTES.md that words are compared without
regard to "the style of quotation marks, dashes and ellipses". It does stand if Miren types `“new”`.

**What it did:** `margin ane.txt jon.txt miren.txt` exits with 0 and no warning, and prints
`buy (proposal): defeated` and `Unanswered challenges: again`.

The same happens if Miren types `„new“`, `‹new›` or `« new »`. It also happens with `old -- rusty`
and `old — rusty`, with `old . . . rusty` and `old … rusty`, and with a closing `!` and `！`.

### For the owner to decide

README.md or NOTES.md allows each of these, but each could hurt a member. All were seen.

These give an agenda with no warning:

1. **Quoting can credit the quoter.** Jon's line has a page break or a word processor's line break
   before its mark, as in `\f{objection dear against buy: Too dear.}`. Ane quotes his paper with
   `sed 's/^/> /'`. The agenda credits `dear` to her, at a line that begins with `>`, and Jon's
   withdrawal is refused. That's the harm that the ticket on quoting set out to end. A no-break space
   or an invisible character before the `>` also makes the mark hers.
2. **A repeat that's wrapped after a hyphen is a new objection.** With `second-hand` in one mark, and
   `second-` and `hand` on two lines in the other, an answered objection comes back and defeats the
   proposal. So does a line break in Chinese text. A quotation may be wrapped in that way.
3. **A member's own withdrawal can be passed over.** Jon's claim ends on the line
   `> 40,000 euros.} But {withdraw glut: Ane has convinced me.}`. The withdrawal is taken for a
   quotation, so `glut` stays. Likewise nothing says that a quoted withdrawal's own paper is missing.
4. **A repeat can take the first credit.** In a second round, Miren repeats Jon's `glut` as `agree`.
   It's now listed under her name for it, in her spelling, and Jon gets only `Also put as`.
5. **A mark in other brackets is prose.** `[objection dear against mend-roof: Too dear.]` leaves the
   proposal standing, and so do full-width braces. The only sign is the paper's count of marks.
6. **Papers that are joined into one file can go under one name,** if the first has no final newline.
7. **Anyone can withdraw Jon's objection** by writing `Author: Jon Agirre`.
8. **A quoted proposal can be left out.** `> {proposal van against save: Buy it.}` passes with no paper
   that marks `van`, if `press` has those words and links. The agenda never mentions `van`.

These stop the agenda, with a line that says why:

9. **Ordinary trimming of a quotation.** Quoting lines 5 to 7 of example/jon.txt is refused, since they
   begin with the end of another mark. So is a quotation shortened with `[...]`. This bears on the
   open question in NOTES.md.

### Tried, with no fault found

- 4,000 random debates with circles, repeats, withdrawals and two rounds, against a model of my own:
  verdicts, unanswered challenges, the members of each deadlock, and the changes. Each agenda was the
  same to the letter with the papers shuffled, with CR or CRLF line ends or a byte-order mark, and with
  nested and rewrapped quotations in place of blank lines.
- 45 pairs of spellings, text in several scripts, control characters, and whole papers quoted.
- Files that are empty, cut short inside a mark, Latin-1, UTF-16, a folder or a link. The agenda piped
  back in, a full disk, closed output, and wrong uses of `--new`.
- 5,000 papers, 2 million lines of prose, a mark of 2 million words and its quotation, 5,000 proposals
  over one chain of 5,000 premises, and 500 proposals all against one another. None took a second.
