// Compares the verdicts of all the papers with those that the earlier papers alone give.
import ./debate { Debate }
import ./paper { Name }
import ./verdicts { Verdict }

// `statement` is a number in this round's debate. `was` is none if the statement is new.
pub data Change { statement: Size, was: Verdict? }

// Proposals come first.
pub fn between(earlier: Debate, joined: Debate) -> List<Change> {
  known = verdicts_by_name(earlier)
  var changes = List<Change>()
  for n, statement in joined.statements {
    // A repeat may have renamed the statement, so each of its names is tried.
    was = statement.marks.filter_map(mark => known.get(mark.name)).first()
    if was != joined.verdicts[n] { changes.push(Change { statement: n, was }) }
  }

  changes.sort_by(change => not joined.statements[change.statement].is_proposal())
  changes
}

fn verdicts_by_name(joined: Debate) -> Map<Name, Verdict> {
  var found = Map<Name, Verdict>()
  for n, statement in joined.statements {
    for mark in statement.marks { found[mark.name] = joined.verdicts[n] }
  }

  found
}
