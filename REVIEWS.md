# Reviews

## 2027-01-09, at c4af212

One bug found. The program wasn't changed.

### Bug: an answered objection comes back if it's repeated with other quotation marks

    ane.txt    Author: Ane
               {proposal buy: Buy the press.}
               {rebuttal paint against rust: That is only paint.}
    jon.txt    Author: Jon
               {objection rust against buy: The "new" press is rusty.}
    miren.txt  Author: Miren
               {objection again against buy: The ‘new’ press is rusty.}

**Right answer:** `again` is a repeat of `rust`, so `paint` answers it and `buy` stands. SPEC.md says
that repeating an objection never changes the result, and NOTES.md that words are compared without
regard to "the style of quotation marks, dashes and ellipses". It does stand if Miren types `“new”`.

**What it did:** `margin ane.txt jon.txt miren.txt` exits with 0 and no warning, and prints
`buy (proposal): defeated` and `Unanswered challenges: again`.

The same happens if Miren types `„new“`, `‹new›` or `« new »`. It also happens with `old -- rusty`
and `old — rusty`, with `old . . . rusty` and `old … rusty`, and with a closing `!` and `！`.

### For the owner to decide

README.md or NOTES.md allows each of these, but each could hurt a member. All were seen.

These give an agenda with no warning:

1. **Quoting can credit the quoter.** Jon's line has a page break or a word processor's line break
   before its mark, as in `\f{objection dear against buy: Too dear.}`. Ane quotes his paper with
   `sed 's/^/> /'`. The agenda credits `dear` to her, at a line that begins with `>`, and Jon's
   withdrawal is refused. That's the harm that the ticket on quoting set out to end. A no-break space
   or an invisible character before the `>` also makes the mark hers.
2. **A repeat that's wrapped after a hyphen is a new objection.** With `second-hand` in one mark, and
   `second-` and `hand` on two lines in the other, an answered objection comes back and defeats the
   proposal. So does a line break in Chinese text. A quotation may be wrapped in that way.
3. **A member's own withdrawal can be passed over.** Jon's claim ends on the line
   `> 40,000 euros.} But {withdraw glut: Ane has convinced me.}`. The withdrawal is taken for a
   quotation, so `glut` stays. Likewise nothing says that a quoted withdrawal's own paper is missing.
4. **A repeat can take the first credit.** In a second round, Miren repeats Jon's `glut` as `agree`.
   It's now listed under her name for it, in her spelling, and Jon gets only `Also put as`.
5. **A mark in other brackets is prose.** `[objection dear against mend-roof: Too dear.]` leaves the
   proposal standing, and so do full-width braces. The only sign is the paper's count of marks.
6. **Papers that are joined into one file can go under one name,** if the first has no final newline.
7. **Anyone can withdraw Jon's objection** by writing `Author: Jon Agirre`.
8. **A quoted proposal can be left out.** `> {proposal van against save: Buy it.}` passes with no paper
   that marks `van`, if `press` has those words and links. The agenda never mentions `van`.

These stop the agenda, with a line that says why:

9. **Ordinary trimming of a quotation.** Quoting lines 5 to 7 of example/jon.txt is refused, since they
   begin with the end of another mark. So is a quotation shortened with `[...]`. This bears on the
   open question in NOTES.md.

### Tried, with no fault found

- 4,000 random debates with circles, repeats, withdrawals and two rounds, against a model of my own:
  verdicts, unanswered challenges, the members of each deadlock, and the changes. Each agenda was the
  same to the letter with the papers shuffled, with CR or CRLF line ends or a byte-order mark, and with
  nested and rewrapped quotations in place of blank lines.
- 45 pairs of spellings, text in several scripts, control characters, and whole papers quoted.
- Files that are empty, cut short inside a mark, Latin-1, UTF-16, a folder or a link. The agenda piped
  back in, a full disk, closed output, and wrong uses of `--new`.
- 5,000 papers, 2 million lines of prose, a mark of 2 million words and its quotation, 5,000 proposals
  over one chain of 5,000 premises, and 500 proposals all against one another. None took a second.

## 2027-01-09, at ef3055e

A second look at the same code, where the review above didn't go. Two more bugs found, and the one
above is still there. The program wasn't changed.

### Bug: an answered objection comes back if it's repeated with a Turkish letter in the other case

    ane.txt    Author: Ane
               {proposal buy: Buy the press.}
               {rebuttal grant against dear: We have a grant.}
    jon.txt    Author: Jon
               {objection dear against buy: İlk ödeme çok yüksek.}
    miren.txt  Author: Miren
               I agree that {objection again against buy: ilk ödeme çok yüksek.}

**Right answer:** `again` is a repeat of `dear`, so `grant` answers it and `buy` stands. `İ` is the
capital of `i` in Turkish. README.md allows a paper "in any language", NOTES.md says that words are
compared "without regard to case", and SPEC.md that repeating an objection never changes the result.

**What it did:** `margin ane.txt jon.txt miren.txt` exits with 0 and no warning, and prints
`buy (proposal): defeated` and `Unanswered challenges: again`.

The same happens with `Işık` and `ışık`, and with Greek in capitals, which drop their accents:
`Είναι ακριβό` and `ΕΙΝΑΙ ΑΚΡΙΒΟ`. Names and authors are hit too, but the papers are then refused:
`against ışık` doesn't find `Işık`, and `Author: ALİ` can't withdraw what `Author: Ali` put.

### Bug: a whole quotation is refused if it's wrapped at the hyphen of a name

    peio.txt   Author: Peio
               > and night. The Tolosa cooperative is selling theirs, and {proposal buy-
               > press needs sound, demand: I propose that we buy the Tolosa press for
               > 48,000 euros before the harvest.}

That's from example/ane.txt, as Python's `textwrap` fills it to 73, 74 or 75 columns.

**Right answer:** the example's agenda, with `peio.txt: Peio, 0 marks`. TICKET.md and README.md say
that a quotation may be wrapped afresh, and NOTES.md that this can "break a line inside a word". A
break after a hyphen is accepted among a mark's words, and all the example's proposals have a hyphen
in their names.

**What it did:** `margin example/*.txt peio.txt` exits with 1 and no agenda, and says
`peio.txt:2: expected "needs", "against" or a colon after buy-, but found "press"`.

If the break is in `against buy-press`, it says that the mark is "quoted with other words or links",
and to "quote it in full", which it is. In a quoted `{withdraw glut, rent-press: …}`, it says that no
paper marks `rent-` or `press`.

### More for the owner to decide

README.md or NOTES.md allows each of these, or doesn't clearly rule it out. All were seen, and all give
an agenda with no warning.

10. **A reply can answer another objection than the one it quotes.** Ane quotes Jon's draft as
    `> {objection o1 against buy: Too dear.}`, and writes a rebuttal `against o1`. In his final paper
    that's `o2`, and `o1` is "It's rusty." The quotation passes, and her reply defeats the rust.
11. **A member can't take back a withdrawal, and isn't told.** Jon withdraws `rust`, looks again, and
    puts the same words as `rust2` in the next round. It stays withdrawn, the proposal stands, and the
    changes are `None.` If another member had put it again, the papers would have been refused.
12. **An answered objection comes back if it's aimed one step higher.** In the example, `rust` is
    against the premise `sound`, and is answered. Its very words against `buy-press` defeat that.
13. **A colon too early turns links into words.** `{claim dear: against buy: Too dear.}` objects to
    nothing, so `buy` stands. `{proposal rent: needs cash: Rent.}` needs nothing, and stands.
14. **More ways of typing make a repeat a new objection,** like those in the first review's bug:
    `old—rusty` and `old — rusty`, `cher?` and `cher ?`, `48000` and `48 000`, `It's` and `It´s`,
    `"no".` and `"no."`, `Es caro.` and `¡Es caro!`, and a closing Hindi `।`.
15. **Direction marks are printed as `�`,** in words and in authors' names. They're ordinary in Hebrew
    and Arabic, so `-5%` between two of them comes out as `�-5%�`.
16. **A cited author can be credited with a paper.** If it has no `Author:` line of its own, an
    indented `Author: Jon Agirre` in a reference puts all its marks under his name.

### Tried, with no fault found

- 10,000 copies of the example, damaged at random with braces, backslashes, `>`, line breaks, NULs and
  other odd characters. None panicked, printed a control character or gave a wrong kind of exit. The
  9,211 with no quoted line gave the same output and exit code as a build of 50ad453, before quoting.
- 10,000 random debates with circles and withdrawals, against a model of my own, on what the first
  review left out: which items there are and their order, `Holds up`, `Held up by`, nearest challenges
  first, and each statement's author, file and line.
- Each example paper quoted whole, and wrapped at spaces to every width from 30 to 100.
- File names in Latin-1 or with spaces, papers through pipes, `--`, `-` and an empty argument, and a
  full or closed standard error.
- 200,000 combining accents on a letter, a million opening braces, a million Chinese characters in one
  mark, 2 million `>` on a line, and debates of half a million and a million links. None took 2 seconds.
