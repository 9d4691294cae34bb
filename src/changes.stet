// Compares the verdicts of all the papers with those that the earlier papers alone give.
import ./debate { Debate, Statement }
import ./paper { Name }
import ./verdicts { Verdict }

// `statement` is a number in this round's debate. `was` is none if the statement is new.
pub data Change { statement: Size, was: Verdict? }

// The earlier verdict on one of the statement's names, or none if they're all new.
pub spec fn verdict_before(earlier: Debate, statement: Statement) -> Verdict? {
  known = try statement.marks.first_where(mark => earlier.verdict_on(mark.name) is not none)
  earlier.verdict_on(known.name)
}

pub spec fn is_change(earlier: Debate, joined: Debate, change: Change) -> Bool {
  joined.statements.get(change.statement) is some(statement)
    and change.was == verdict_before(earlier, statement)
    and change.was != joined.verdicts.get(change.statement)
}

// Proposals come first.
pub fn between(earlier: Debate, joined: Debate) -> List<Change> {
  claim every change: Change { result.has(change) == is_change(earlier, joined, change) }

  known = verdicts_by_name(earlier)
  var changes = List<Change>()
  for n, statement in joined.statements {
    invariant every change: Change {
      changes.has(change) == (change.statement < n and is_change(earlier, joined, change))
    }

    was = look_up(statement, known)
    prove was == verdict_before(earlier, statement)
    if was != joined.verdicts[n] { changes.push(Change { statement: n, was }) }
  }

  changes.sort_by(change => not joined.statements[change.statement].is_proposal())
  changes
}

// A repeat may have renamed the statement, so each of its names is tried.
fn look_up(statement: Statement, known: Map<Name, Verdict>) -> Verdict? {
  mark = try statement.marks.first_where(each => known.has(each.name))
  known[mark.name]
}

fn verdicts_by_name(joined: Debate) -> Map<Name, Verdict> {
  claim every name: Name { result.get(name) == joined.verdict_on(name) }

  var found = Map<Name, Verdict>()
  for n, statement in joined.statements {
    for at, mark in statement.marks {
      invariant every name: Name {
        if found.has(name) { found.get(name) == joined.verdict_on(name) }
      }

      invariant every done in joined.statements[..n] {
        every each in done.marks { found.has(each.name) }
      }

      invariant every each in statement.marks[..at] { found.has(each.name) }

      found[mark.name] = joined.verdicts[n]
    }
  }

  found
}
