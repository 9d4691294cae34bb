# Objections in the Margin

Before a cooperative's meeting, its members circulate papers about a proposed purchase. In their prose
they mark their claims, the premises that those need, and their objections to one another. This
command joins the papers, and works out which proposals still face an unanswered challenge. It prints
an agenda of the open disagreements, in each author's own words.

## Running it

Build the program with Stet, and then give it the papers, in any order:

    stet build -o tmp/margin
    tmp/margin example/*.txt

The agenda lists each proposal, then the open disagreements, and then every other statement. Here is
the example's first proposal:

    buy-press (proposal): in dispute
      “I propose that we buy the Tolosa press for 48,000 euros before the harvest.”
      — Ane Etxeberria, example/ane.txt:6
      Needs: demand (in dispute), sound (standing)
      Unanswered challenges: glut (to its premise demand)
      Held up by: item 2

A statement **stands** when all its premises stand and all objections to it are defeated. It's
**defeated** when a premise is defeated or an objection stands. Otherwise it's **in dispute**, as two
statements are that only object to each other.

An **unanswered challenge** is an objection that isn't defeated, to a proposal or to any premise under
it. "Held up by" points to the numbered disagreements that the meeting has to settle for that proposal.

If the papers have mistakes, they're refused. There's then no agenda, and the mistakes are listed by
file and line.

## Writing your first paper

A paper is a plain text file in UTF-8, in any language. It has one `Author:` line, and marks in braces
among its prose. This one is example/first/ane.txt:

    Author: Ane Etxeberria

    I think {proposal buy needs cheap: we should buy the press}, since
    {claim cheap: it costs half as much as a new one}. Some will say that
    {objection rust against cheap: we'd pay to repair its rust}, but
    {rebuttal paint against rust: that's only old paint}.

Run the program on it, and you'll see that `buy` stands, since `paint` answers `rust`:

    tmp/margin example/first/ane.txt

Each mark makes a statement. It may span lines, and has these parts, in this order:

1. Its kind is `proposal`, `claim`, `objection` or `rebuttal`. All four are judged alike.
2. Its name is one word, in any case. All the papers share their names, so choose one that's free.
3. Its links, if it has any, name statements in any paper. `needs a, b` gives its premises, and
   `against c, d` says what it objects to. Any mark can have both, and an objection or a rebuttal has
   to have `against`.
4. After a colon come your own words, which the agenda prints.

Only braces make a mark. For a plain brace, write `\{` or `\}`.

To check your paper, run the program on it together with the papers that it links to. The top of the
agenda says how many marks it found in each.

## Replying in a second round

To answer a passage, paste it with `>` before each line, marks and all, and reply beneath it. The quoted
marks stay their author's. This is example/round2/ane.txt:

    Author: Ane Etxeberria

    > {objection glut against demand: Three cider houses expanded last year, and the
    > bars already have more than they can pour.}

    {rebuttal orders against glut: I have the orders in writing.}

To take back a statement of your own, withdraw it and say why, as example/round2/jon.txt does:

    {withdraw rent-press: Miren is right that it's booked.}

To see what the replies changed, put them after `--new`:

    tmp/margin example/*.txt --new example/round2/*.txt

The agenda is that of all the papers, with one more section. That lists each statement that's new, or
has another verdict than the earlier papers alone give it:

    CHANGES THIS ROUND
    ------------------
    buy-press (proposal): was in dispute, now standing
    rent-press (proposal): was defeated, now withdrawn
    demand (claim): was in dispute, now standing
    glut (objection): was in dispute, now defeated
    orders (rebuttal): new, standing

## The fine points

You won't need these for a first paper. NOTES.md has finer ones still.

### Marks

A name may be marked twice only for a repeat. With other words or links, the papers are refused. A name
that's broken after a hyphen at the end of a line is still one name.

Links go before the first colon. A statement is refused if its words begin with links and then a colon,
as in `{claim dear: against buy: Too dear.}`. A link here is `needs` or `against`, in any case, with one
name or several separated by commas. So `Against all advice: …` is plain words, but `Needs repair: …`
has to be reworded.

### Repeats

An objection with the same words and the same links as another is a repeat, whatever its name, kind or
author. The two make one statement, which can be linked to by either name, and an answer to either
answers both. The same words against wholly different statements are separate objections, and
marks that aren't against anything stay apart if their names differ.

Words are the same if they differ only in these ways:

- Case, by Unicode's default rules.
- How much space is between two words, including line breaks.
- Invisible characters, and whether an accented letter was typed as one character or two.
- `'` for `‘` or `’`, `"` for `“` `”` `«` or `»`, `-` for a dash, a minus sign or another hyphen,
  `...` for `…`, and `.` for `。`.
- Any `.` `,` `;` `:` or `!` at the very end.

**Two marks with the same letters and digits, against at least one statement in common, must be
repeats.** Otherwise the papers are refused. The letters and digits are compared in order, ignoring
case, accents and the dot on an i. So `ł` is `l` and `²` is `2`, but a vowel sign in Hindi counts as a
letter. Two marks with no letters or digits at all have the same ones.

Such marks may differ in their spelling, as with `"new"` and `‘new’`, `--` and `—`, `second-hand` and
the same wrapped at its hyphen, or `ακριβό` and `ΑΚΡΙΒΟ`. The program can't take those for repeats,
since `1.5` isn't `15`. Copy the words exactly, or reword them.

Or they may differ in their links, and then nobody can tell whether an old answer covers the new ones:

    {objection rust against buy, rent: It's rusty.}
    {objection again against buy: It's rusty.}

To put that right, give both marks the same `needs` and `against`, or reword one. One mark for each
target will often do: here, `rust against buy` and `rust2 against rent`, which makes `again` a repeat
of `rust`. Each of those then needs its own answer. If you need the same premise, name it, and don't
copy it under a new name.

**Two `proposal` marks with different names can't be repeats.** The papers are refused, since an
objection to either proposal would defeat both:

    {proposal press against save: Buy it.}
    {proposal van against save: Buy it.}

If they're one proposal, give them one name. If not, reword one, as in "Buy the van." A proposal may be
repeated under its own name, or under any name as another kind of mark.

### Withdrawing

A withdrawal may be in any paper. It names one or more statements by any of their names, as in
`{withdraw glut, rent-press: Ane has convinced me.}`. It needs words, and has no name or links of its
own. Withdrawing twice is harmless.

Such a statement is **withdrawn**, and its entry shows each withdrawal. For all others it counts as
defeated, so it's no longer a challenge, and whatever needs it is defeated. Nothing is challenged or
held up through it. If a proposal still needs it, it's an item of the agenda, as a withdrawn premise.

**Only its author can withdraw a statement, and if several members put it, they all must.** Otherwise
the papers are refused. So they're also refused if another member repeats a withdrawn objection. To
take that objection up, put it in other words. Authors' names are compared as a repeat's words are.

### Quoting

A line is quoted if it begins with `>`. It may have several, as in `>>` or `> >`, and any blank or
invisible characters may come before or between them. It stays quoted to its end, past any page break
or word processor's line break.

A mark that opens on a quoted line is a quotation. It may be wrapped afresh, at spaces or hyphens, and
the leading `>` signs aren't part of it. A `>` in the middle of a line, or inside your own mark, is
plain text.

A quotation isn't your mark. It isn't counted or credited to you, and you have no say in withdrawing
it. A quoted withdrawal withdraws nothing, and a quoted `Author:` line is prose.

**Every quotation needs its original in one of the papers.** For a statement, that's a mark with the same
words and links, and the quotation has to have one of that statement's names. For a withdrawal, it's a
member's own withdrawal of the same statements, with the same words. Spaces and `>` signs don't count
in that comparison.

Otherwise the papers are refused, since an objection or a withdrawal could be lost, or a reply could
answer the wrong one. So quote a mark in full, or delete its braces, and begin your own marks on lines
that aren't quoted.

### Rounds

All the papers after `--new` are this round's, unless they also come before it. A repeat isn't new, even
if it renames its statement. The earlier papers have to have an agenda of their own. If they don't,
their mistakes are listed, and the papers are refused.

### Exit codes

The program exits with 0 once the agenda is written, whatever the verdicts. It exits with 1 if the
papers are refused, with 2 for a wrong command line or a file that can't be read, and with 3 if the
agenda couldn't be written. A closed pipe, as with `| head`, ends it quietly with 141.

## Limits

These are known, and will stay as they are.

- A mark in square brackets is prose, and there's no warning. Only the paper's count of marks, at the
  top of the agenda, shows that it wasn't read.
- Direction marks, which are common in Hebrew and Arabic, are printed as U+FFFD (`�`).
- A name or an author with a Turkish i doesn't match itself in the other case, since Unicode's default
  rules don't pair `İ` with `i`, or `I` with `ı`. So `against ışık` doesn't find `Işık`, and `ALİ` can't
  withdraw what `Ali` put.
- A name may end with a hyphen, or have `-needs`, `-against` or `>` in it. Wrapping or quoting such a
  name may get the papers refused or, if both readings are marked, change which is meant. For example,
  a quotation of `against plan- b` is read as `against plan-b`. So put commas between names, and no `>`
  in them.
- If a mark's words are nothing but `>` signs, a quotation that wraps them to the start of a line is
  refused.
- Only words are compared, and not their meaning. An objection is a new one, and needs its own answer,
  if its letters and digits differ from those of every other mark against the same statement.
- The `Author:` line is trusted. Anyone who writes a member's name there can withdraw that member's
  statements, and two members with one name count as one.
- Only deleting a withdrawal undoes it. Putting the statement again doesn't.
- The program is slow if thousands of proposals share their grounds, since it searches each one's
  separately. A chain of 20,000 defeated proposals, each needing the last, takes about 4 seconds, and
  twice as many take four times that. With `--new`, any run takes up to about twice as long.

## How far to trust it

The proofs start at the marks that were read from the papers, and end at the lists that the agenda is
printed from. Here a mark is a member's own, and a member is whoever the `Author:` line names.
src/guarantees.stet has the exact claims, or says where they are.

**These are proved,** for any papers:

- Every mark that was read counts, with its own paper's file and author, and just the links that it
  declares. The verdicts follow exactly the rule above, and none rests on itself. Mutual objections
  stay in dispute, unless one of them is withdrawn or is defeated by something else.
- The same papers, under the same file names and in the same rounds, give the same agenda in any order,
  or are refused each time.
- Papers are refused exactly when reading one found a mistake, a name is unknown or is marked again for
  something that isn't a repeat, or a rule in bold under "The fine points" is broken. With `--new`, the
  earlier papers also have to pass alone.
- Marks are one statement exactly when they're repeats. Putting the same letters and digits again,
  against a statement that already faces them, changes no verdict unless the papers are refused.
- A statement is withdrawn exactly when everyone who put it has withdrawn it.
- Quotations change no verdict, credit or count, but there's no agenda if one has no original. One
  that's read with the names and words of an original, from its own round or before, is never refused.
- Every proposal is listed with exactly its unanswered challenges. The disagreements include every
  circle of dispute, and every standing objection or withdrawn premise that holds up a proposal. Each
  lists exactly the proposals that wait on it.
- A round's changes are exactly the new statements and the changed verdicts, and alter nothing else.
- No file is skipped, and refused papers get no agenda. Apart from `--help`, the program exits with 0
  only once the agenda is written.

**One thing is checked on every run.** A library's search finds the circles of dispute, and isn't
proved. The program checks the one fact that it needs from it, and would panic if that were false.

**These are only tested,** on examples and against slow models on generated papers. Many of the proved
rules rest on the first two.

- Reading the files, and finding the marks, their words, the author and the mistakes in the text. That
  includes early colons, broken names, which lines are quoted, and quotations that are wrapped afresh. If
  a quoted line were missed, its mark would count as the quoter's.
- Which spellings count as the same words, letters and digits, name or author. If two spellings gave
  different letters, a repeat would count as a new objection.
- Which files on the command line are the earlier ones, and which uses of `--new` are wrong.
- What the lines about mistakes say, how many a mark gets, and that the papers' order doesn't change them.
- That a deadlock has no member too many, and that the agenda's lists are in order with no entry twice.
- Turning those lists into text, including whose words are printed and who is credited.
- That the program ends and doesn't panic, which is proved only of working out the verdicts. The scripts
  in test/ run it on the examples here, and on debates of 100,000 marks.

## For programmers

main.stet reads each file with paper.stet, joins the papers with debate.stet, and prints with
report.stet, which gets its lists from agenda.stet and changes.stet. These are all in src/, with each
subject's tests beside its code, and the lemmas in src/proofs/. A change has to pass both of these:

    stet prove --thorough
    stet test --thorough --scripts
