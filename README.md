# Objections in the Margin

A command that gathers marked claims, objections and rebuttals from discussion papers, and shows
which proposals still face an unanswered challenge.

## Running it

    stet build -o tmp/margin
    tmp/margin example/*.txt

It prints an agenda: each proposal with its verdict and its unanswered challenges, then the open
disagreements, and then every other statement. An item looks like this:

    2. Deadlock: demand, glut
       Holds up: buy-press

       demand (claim): in dispute
         “Our buyers in Donostia will take another 60,000 litres a year, whatever
          the others sell.”
         — Ane Etxeberria, example/ane.txt:11
         Against: glut
         Objections: glut (in dispute)
    …

It exits with 0 once the agenda is written, whatever the verdicts. It exits with 1 if the papers have
mistakes, which it lists by file and line, with 2 for a wrong command line or a file that can't be
read, and with 3 if the agenda couldn't be written. A closed pipe, as with `| head`, ends it quietly
with 141.

## Marking a paper

A paper is a UTF-8 text file, in any language. It has one `Author:` line, and marks in its prose:

    Author: Ane Etxeberria

    I think {proposal buy needs cheap: we should buy the press}, since
    {claim cheap: it costs half as much as a new one}. Some will say that
    {objection rust against cheap: we'd pay to repair its rust}, but
    {rebuttal paint against rust: that's only old paint}.

- A mark has a kind, a name, any links, a colon, and the words to print. It may span lines.
- The kind is `proposal`, `claim`, `objection` or `rebuttal`. All four are judged alike. A fifth mark,
  `withdraw`, is described below.
- A name is one word, and all the papers share their names. Case doesn't matter. A name that's broken
  after a hyphen at the end of a line is still one name.
- `needs a, b` names premises, and `against c, d` objects to statements in any paper. Any mark can
  have both, and an objection or a rebuttal has to have `against`.
- Links go before the first colon. A statement is refused if its words begin with links and then a
  colon, as in `{claim dear: against buy: Too dear.}`. A link here is `needs` or `against`, in any
  case, with one name or several separated by commas. So `Against all advice: …` is plain words, but
  `Needs repair: …` has to be reworded.
- Only braces make a mark. For a plain brace, write `\{` or `\}`.

A statement **stands** when all its premises stand and all objections to it are defeated. It's
**defeated** when a premise is defeated or an objection stands. Otherwise it's **in dispute**.

## Repeats

An objection with the same words and the same links as another is a repeat, whatever its name, kind or
author. The two make one statement, which can be linked to by either name, and an answer to either
answers both. The same words against wholly different statements are separate objections.

Words are the same if they differ only in these ways:

- Case, by Unicode's default rules.
- How much space is between two words, including line breaks.
- Invisible characters, and whether an accented letter was typed as one character or two.
- `'` for `‘` or `’`, `"` for `“` `”` `«` or `»`, `-` for a dash, a minus sign or another hyphen,
  `...` for `…`, and `.` for `。`.
- Any `.` `,` `;` `:` or `!` at the very end.

**Two marks with the same letters and digits, against at least one statement in common, must be
repeats.** Otherwise the papers are refused. The letters and digits are compared in order, ignoring
case, accents and the dot on an i. So `ł` is `l` and `²` is `2`, but a vowel sign in Hindi counts as a
letter. Two marks with no letters or digits at all have the same ones.

Such marks may differ in their spelling, as with `"new"` and `‘new’`, `--` and `—`, `second-hand` and
the same wrapped at its hyphen, or `ακριβό` and `ΑΚΡΙΒΟ`. The program can't take those for repeats,
since `1.5` isn't `15`. Copy the words exactly, or reword them.

Or they may differ in their links, and then nobody can tell whether an old answer covers the new ones:

    {objection rust against buy, rent: It's rusty.}
    {objection again against buy: It's rusty.}

To put that right, give both marks the same `needs` and `against`, or reword one. One mark for each
target will often do: here, `rust against buy` and `rust2 against rent`, which makes `again` a repeat
of `rust`. Each of those then needs its own answer. If you need the same premise, name it, and don't
copy it under a new name.

**Two `proposal` marks with different names can't be repeats.** The papers are refused, since an
objection to either proposal would defeat both:

    {proposal press against save: Buy it.}
    {proposal van against save: Buy it.}

If they're one proposal, give them one name. If not, reword one, as in "Buy the van." A proposal may be
repeated under its own name, or under any name as another kind of mark. Proposals that aren't against
anything stay apart, whatever their words.

## Withdrawing

    {withdraw glut, rent-press: Ane has convinced me.}

This mark, in any paper, names one or more statements by any of their names. It needs words, and has
no name or links of its own. Withdrawing twice is harmless.

Such a statement is **withdrawn**, and its entry shows each withdrawal. For all others it counts as
defeated, so it's no longer a challenge, and whatever needs it is defeated. Nothing is challenged or
held up through it. If a proposal still needs it, it's an item of the agenda, as a withdrawn premise.

**Only its author can withdraw a statement, and if several members put it, they all must.** Otherwise
the papers are refused. So they're also refused if another member repeats a withdrawn objection. To
take that objection up, put it in other words. Authors' names are compared as a repeat's words are.

## Quoting

To answer a passage, paste it with `>` before each line, marks and all, and reply beneath it:

    > {objection glut against demand: Three cider houses expanded last year, and the
    > bars already have more than they can pour.}

    {rebuttal orders against glut: I have the orders in writing.}

A line is quoted if it begins with `>`. It may have several, as in `>>` or `> >`, and any blank or
invisible characters may come before or between them. It stays quoted to its end, past any page break
or word processor's line break.

A mark that opens on a quoted line is a quotation. It may be wrapped afresh, at spaces or hyphens, and
the leading `>` signs aren't part of it. A `>` in the middle of a line, or inside your own mark, is
plain text.

A quotation isn't your mark. It isn't counted or credited to you, and you have no say in withdrawing
it. A quoted withdrawal withdraws nothing, and a quoted `Author:` line is prose.

**Every quotation needs its original in one of the papers.** For a statement, that's a mark with the same
words and links, and the quotation has to have one of that statement's names. For a withdrawal, it's a
member's own withdrawal of the same statements, with the same words. Spaces and `>` signs don't count
in that comparison.

Otherwise the papers are refused, since an objection or a withdrawal could be lost, or a reply could
answer the wrong one. So quote a mark in full, or delete its braces, and begin your own marks on lines
that aren't quoted.

## A second round

    tmp/margin round1/*.txt --new round2/*.txt

All the papers after `--new` are this round's, unless they also come before it. The agenda is that of
all the papers, with one more section. That lists each statement that's new, or has another verdict
than the earlier papers alone give it:

    CHANGES THIS ROUND
    ------------------
    buy (proposal): was in dispute, now standing
    orders (rebuttal): new, standing

A repeat isn't new, even if it renames its statement. The earlier papers have to have an agenda of
their own. If they don't, their mistakes are listed, and it exits with 1.

## Limits

These are known, and will stay as they are.

- A mark in square brackets is prose, and there's no warning. Only the paper's count of marks, at the
  top of the agenda, shows that it wasn't read.
- Direction marks, which are common in Hebrew and Arabic, are printed as U+FFFD (`�`).
- A name or an author with a Turkish i doesn't match itself in the other case, since Unicode's default
  rules don't pair `İ` with `i`, or `I` with `ı`. So `against ışık` doesn't find `Işık`, and `ALİ` can't
  withdraw what `Ali` put.
- A name may end with a hyphen, or have `-needs`, `-against` or `>` in it. Wrapping or quoting such a
  name may get the papers refused or, if both readings are marked, change which is meant. For example,
  a quotation of `against plan- b` is read as `against plan-b`. So put commas between names, and no `>`
  in them.
- If a mark's words are nothing but `>` signs, a quotation that wraps them to the start of a line is
  refused.
- Only words are compared, and not their meaning. An objection is a new one, and needs its own answer,
  if its letters and digits differ from those of every other mark against the same statement.
- The `Author:` line is trusted. Anyone who writes a member's name there can withdraw that member's
  statements, and two members with one name count as one.
- Only deleting a withdrawal undoes it. Putting the statement again doesn't.
- The program is slow if thousands of proposals share their grounds, since it searches each one's
  separately. A chain of 20,000 defeated proposals, each needing the last, takes about 4 seconds, and
  twice as many take four times that. With `--new`, any run takes up to about twice as long.

## How far to trust it

The proofs start at the marks that were read from the papers, and end at the lists that the agenda
is printed from. Many of the rules rest on two things that are only tested:

- What counts as the same words, or the same letters and digits. If the program finds different
  letters in two spellings, a repeat counts as a new objection.
- Which marks are quotations. If it doesn't take a line to be quoted, the mark counts as the quoter's.

Below, a mark is a member's own, and not a quotation. A member is whoever the `Author:` line names.

**Proved,** for any papers:

- Verdicts (src/debate.stet, src/guarantees.stet)
  - Every mark that was read counts, and statements have exactly the links that their marks declare.
  - The verdicts follow exactly the rules above, and none rests on itself.
  - Two statements that object to each other both stay in dispute, unless one of them is withdrawn, or
    is defeated by another objection or through a premise.
  - The same papers, under the same file names, in any order and any number of times, give the same
    agenda to the letter, or are refused each time. With `--new`, each has to stay in its round.
- Refusals (src/debate.stet)
  - Papers are refused exactly when reading one found a mistake, a name is unknown, a name is marked
    again for something that isn't a repeat, or a rule in bold under "Repeats", "Withdrawing" or
    "Quoting" is broken. With `--new`, the earlier papers also have to pass on their own.
- Repeats (src/debate.stet, src/guarantees.stet)
  - Two marks are one statement exactly when they have the same words and link to the same statements.
    If they aren't against anything, they also need the same name.
  - Marks with the same letters and digits, against a statement in common, are one statement, or the
    papers are refused. Two proposals with different names are never one.
  - Adding repeats changes no verdict, whoever writes them and whatever they're named. Nor can putting
    the same letters and digits again, in any spelling and with any links, against a statement that
    already faces them.
  - A repeat under a new name, or an exact copy, is refused in only two cases: it gives a proposal a
    second name, or it repeats a withdrawn statement and the repeater hasn't withdrawn that too.
  - A proposal that's repeated as another kind of mark is still a proposal, and goes by a proposer's
    mark.
- Withdrawals (src/guarantees.stet)
  - A statement is withdrawn exactly when everyone who put it has withdrawn it. So a member who
    withdraws nothing has nothing withdrawn, whatever the others repeat.
- Quotations (src/debate.stet, src/guarantees.stet)
  - Verdicts, credits and counts come only from members' own marks. As long as those stay on the same
    lines, the agenda is the same to the letter whatever is quoted, unless the papers are refused.
  - A quotation that's read with the names and words of a mark or a withdrawal in the papers never gets
    them refused. With `--new`, an earlier paper can only rely on the earlier papers for that. That
    it's read so once it's wrapped afresh is only tested, and "Limits" has the odd cases where it isn't.
  - No objection is lost in a quotation. If there's an agenda, some member's own mark puts the quoted
    words against the same statements.
  - If there's an agenda, a quotation's name is that of a statement with the quoted words, so a reply
    reaches what it quotes. And every statement that a quoted withdrawal names is withdrawn.
- The agenda (src/agenda.stet)
  - Every proposal is listed with exactly its unanswered challenges. Those are the objections to it, or
    to a premise under it, that are neither defeated nor withdrawn. None is found through a withdrawn
    statement.
  - The open disagreements include every statement in a circle of dispute, every standing objection
    that holds up a proposal, and every withdrawn premise that a proposal still needs.
  - Each of those items lists exactly the proposals that wait on it, and they refer back to it. A
    proposal is held up by some item exactly when it's defeated or in dispute.
- A second round (src/guarantees.stet, src/report.stet)
  - The changes list exactly the new statements, and those whose verdict has changed, with the verdict
    that they had before. They're one more section, and alter nothing else in the agenda.
- Files (src/paper.stet, src/main.stet)
  - Every mark that's read, including a withdrawal, carries its own paper's file and author.
  - No file on the command line is skipped, and no agenda is printed if the papers are refused. Apart
    from `--help`, it exits with 0 only once the agenda is written.

**Checked on every run:** finding the circles of dispute uses a library's search, which isn't proved.
The program checks the one fact that it needs from that search, and would panic if it were false.

**Only tested,** on examples and against slow models on generated papers:

- Reading the files, and finding the marks, their words, the author and the mistakes in the text.
  That includes a colon that's too early, joining a name that's broken at a hyphen, which lines are
  quoted, and taking the leading `>` signs out of a quotation.
- Which spellings count as the same word, name or author, that spacing, punctuation, case and accents
  never change the letters and digits, and that wrapping a quotation afresh keeps its words the same.
  The proofs take that from src/spelling.stet and Stet's Unicode libraries.
- Which files on the command line are the earlier ones, and which uses of `--new` are wrong.
- What the lines about mistakes say, that a mark gets at most one for each rule under "Repeats", and
  that the order of the papers doesn't change them.
- That a deadlock has no member too many, the order of the agenda's lists, and that none has an entry
  twice.
- Turning those lists into text, including whose words are printed, and who is credited, for a repeat or a withdrawal.
  Every word is compared with the models in src/meetings.tests and src/changes.tests.
- That the program ends and doesn't panic. That's proved only of working out the verdicts.

The scripts in test/ run the built program on the example, and on debates of 100,000 marks, some of
which are refused, have withdrawals or quotations, or have a second round.
