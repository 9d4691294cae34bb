# Objections in the Margin

A command that gathers marked claims, objections and rebuttals from discussion papers, and shows
which proposals still face an unanswered challenge.

## Running it

    stet build -o tmp/margin
    tmp/margin example/*.txt

It prints an agenda: each proposal with its verdict and its unanswered challenges, then the open
disagreements, and then every other statement. An item looks like this:

    2. Deadlock: demand, glut
       Holds up: buy-press

       demand (claim): in dispute
         “Our buyers in Donostia will take another 60,000 litres a year, whatever
          the others sell.”
         — Ane Etxeberria, example/ane.txt:11
         Against: glut
         Objections: glut (in dispute)
    …

It exits with 0 once the agenda is written, whatever the verdicts. It exits with 1 if the papers have
mistakes, which it lists by file and line, with 2 for a wrong command line or a file that can't be
read, and with 3 if the agenda couldn't be written.

## Marking a paper

A paper is a UTF-8 text file, in any language. It has one `Author:` line, and marks in its prose:

    Author: Ane Etxeberria

    I think {proposal buy needs cheap: we should buy the press}, since
    {claim cheap: it costs half as much as a new one}. Some will say that
    {objection rust against cheap: we'd pay to repair its rust}, but
    {rebuttal paint against rust: that's only old paint}.

- A mark has a kind, a name, any links, a colon, and the words to quote. It may span lines.
- The kind is `proposal`, `claim`, `objection` or `rebuttal`. All four are judged alike.
- A name is one word, and all the papers share their names. Case doesn't matter.
- `needs a, b` names premises, and `against c, d` objects to statements in any paper. Any mark can
  have both, and an objection or a rebuttal has to have `against`.
- Only braces make a mark. For a plain brace, write `\{` or `\}`.

A statement **stands** when all its premises stand and all objections to it are defeated. It's
**defeated** when a premise is defeated or an objection stands. Otherwise it's **in dispute**.

## How far to trust it

Proved, for any set of links between statements (src/verdicts.stet and src/guarantees.stet):

- The verdicts follow exactly the rule above, and working them out always ends.
- No verdict rests on itself. Two statements that object to each other both stay in dispute, unless
  another objection or a defeated premise defeats one of them.
- The verdicts don't change if the statements or their links are reordered, if a link is given twice,
  or if a statement is copied along with its premises and the objections to it.

The rest is only tested, on examples and against slow models on generated debates:

- Reading the marks, reporting mistakes, and turning names into links.
- Recognizing a repeated objection by its words.
- Finding each proposal's challenges, and the items of the agenda.
- That the printed agenda has the right verdicts, words and authors, and is the same for any order of
  the papers.

The scripts in test/ run the built program on the example, and on debates of 100,000 marks.
