# Notes

## Open questions about the spec
- **When is a claim defeated?** The spec only says when one stands. Here it's defeated when an
  objection to it stands, or when a premise that it needs is defeated.
- **Do claims that only need each other stand?** Here they don't. They stay in dispute.
- **What counts as repeating an objection?** Here it's the same words, against the same statements,
  with the same premises, whoever writes it and under whatever name. An objection that's reworded, or
  that has other links, is a new one and needs its own answer.
- **What is an unanswered challenge?** Here it's an objection that isn't defeated, to a proposal or to
  any premise under it. So a reply that's itself in dispute doesn't yet count as an answer.

## Rules that must always hold
1. A claim stands exactly when all its premises stand and all objections to it are defeated.
2. Nothing is decided by going in a circle: mutual objections with no outside answer stay in dispute.
3. The order of the papers never changes the agenda.
4. Repeating an objection never changes a verdict.
5. No objection gets lost. A mark that can't be read, or that points at nothing, stops the agenda.
6. Every proposal that doesn't stand is shown with its unanswered challenges, and with the
   disagreements that hold it up.
7. Members are quoted in their own words, under their own names.
