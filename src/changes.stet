// Compares the verdicts of all the papers with those that the earlier papers alone give.
import ./debate { Debate, Statement }
import ./verdicts { Verdict }

// `statement` is a number in this round's debate. `was` is none if the statement is new.
pub data Change { statement: Size, was: Verdict? }

// The earlier verdict on one of the statement's names, or none if they're all new.
pub spec fn verdict_before(earlier: Debate, statement: Statement) -> Verdict? {
  known = try statement.marks.first_where(mark => earlier.verdict_on(mark.name) is not none)
  earlier.verdict_on(known.name)
}

pub spec fn is_change(earlier: Debate, joined: Debate, change: Change) -> Bool {
  joined.statements.get(change.statement) is some(statement)
    and change.was == verdict_before(earlier, statement)
    and change.was != joined.verdicts.get(change.statement)
}

// Proposals come first.
pub fn between(earlier: Debate, joined: Debate) -> List<Change> {
  claim every change: Change { result.has(change) == is_change(earlier, joined, change) }

  var changes = List<Change>()
  for n, statement in joined.statements {
    invariant every change: Change {
      changes.has(change) == (change.statement < n and is_change(earlier, joined, change))
    }

    was = look_up(earlier, statement)
    if was != joined.verdicts[n] { changes.push(Change { statement: n, was }) }
  }

  changes.sort_by(change => not joined.statements[change.statement].is_proposal())
  changes
}

// A repeat may have renamed the statement, so each of its names is tried.
fn look_up(earlier: Debate, statement: Statement) -> Verdict? {
  claim result == verdict_before(earlier, statement)

  mark = try statement.marks.first_where(each => earlier.numbers.has(each.name))
  earlier.verdicts[earlier.numbers[mark.name]]
}
