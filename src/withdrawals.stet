// Finds the statements that members have withdrawn.
part of debate

// Says that the withdrawal at this position names a statement, and by which name first. It isn't a
// copy of the withdrawal, since one may name thousands.
pub data Mention { withdrawal: Size, name: Name }

pub spec fn withdraws(statements: [Statement], withdrawal: Withdrawal, n: Int) -> Bool {
  any name in withdrawal.names { number_of(statements, name) == n }
}

pub spec fn are_mentions(
  statements: [Statement],
  withdrawals: [Withdrawal],
  mentions: [List<Mention>],
) -> Bool {
  mentions.size == statements.size and every n in 0..mentions.size {
    every at: Size {
      (any each in mentions[n] { each.withdrawal == at })
        == (at < withdrawals.size and withdraws(statements, withdrawals[at], n))
    }
  }
}

pub spec fn withdraw_known_names(marks: [Mark], withdrawals: [Withdrawal]) -> Bool {
  every withdrawal in withdrawals { grouping.are_marked(marks, withdrawal.names) }
}

pub spec fn is_withdrawal_in(withdrawal: Withdrawal, papers: [Paper]) -> Bool {
  any each in papers { each.withdrawals.has(withdrawal) }
}

pub fn sorted_withdrawals(papers: [Paper]) -> List<Withdrawal> {
  claim every withdrawal: Withdrawal {
    result.has(withdrawal) == is_withdrawal_in(withdrawal, papers)
  }

  claim result.strictly_sorted((a, b) => a < b)

  var withdrawals = papers.flat_map(each => each.withdrawals)
  withdrawals.sort()
  withdrawals.dedup()
  withdrawals
}

fn mistake_at(withdrawal: Withdrawal, message: Str) -> Mistake {
  Mistake { file: withdrawal.file, line: withdrawal.line, message }
}

fn unknown_withdrawn(withdrawals: [Withdrawal], positions: Map<Name, Size>) -> List<Mistake> {
  claim result.is_empty() == every withdrawal in withdrawals {
    every name in withdrawal.names { positions.has(name) }
  }

  var mistakes = List<Mistake>()
  for withdrawal in withdrawals {
    unknown = withdrawal.names.filter(name => not positions.has(name))
    mistakes.append(
      unknown.map(name => mistake_at(withdrawal, "this withdrawal {refers_to_unknown(name)}"))
    )
  }

  mistakes
}

// Lists, for each statement, the withdrawals that name it.
fn find_mentions(
  withdrawals: [Withdrawal],
  positions: Map<Name, Size>,
  statements: [Statement],
  numbers: [Size],
) -> List<List<Mention>> {
  claim are_mentions(statements, withdrawals, result)

  var mentions = List.filled(statements.size, List<Mention>())
  for at, withdrawal in withdrawals {
    for name in withdrawal.names {
      edit own = mentions[numbers[positions[name]]]
      if own.last()?.withdrawal != at { own.push(Mention { withdrawal: at, name }) }
    }
  }

  mentions
}
