// Finds the statements that members have withdrawn, and checks that they may.
part of debate

// Says that the withdrawal at this position names a statement, and by which name first. It isn't a
// copy of the withdrawal, since one may name thousands.
pub data Mention { withdrawal: Size, name: Name }

pub spec fn withdraws(statements: [Statement], withdrawal: Withdrawal, n: Int) -> Bool {
  any name in withdrawal.names { number_of(statements, name) == n }
}

pub spec fn are_mentions(
  statements: [Statement],
  withdrawals: [Withdrawal],
  mentions: [List<Mention>],
) -> Bool {
  mentions.size == statements.size and every n in 0..mentions.size {
    every at: Size {
      (any each in mentions[n] { each.withdrawal == at })
        == (at < withdrawals.size and withdraws(statements, withdrawals[at], n))
    }
  }
}

pub spec fn withdraw_known_names(marks: [Mark], withdrawals: [Withdrawal]) -> Bool {
  every withdrawal in withdrawals { grouping.are_marked(marks, withdrawal.names) }
}

// As with `words_key`, this is none only if there's no room for it.
pub spec fn author_key(author: Text) -> Text? {
  if not (spelling.key(author) returns _) { return none }
  spelling.key(author)
}

pub spec fn same_author(mark: Mark, withdrawal: Withdrawal) -> Bool {
  author_key(mark.author) == author_key(withdrawal.author)
}

// Whoever withdraws statement n put it, and all who put it withdraw it.
pub spec fn is_agreed(statements: [Statement], withdrawals: [Withdrawal], n: Int) -> Bool {
  0 <= n < statements.size and every withdrawal in withdrawals {
    if withdraws(statements, withdrawal, n) {
      (any mark in statements[n].marks { same_author(mark, withdrawal) })
        and every mark in statements[n].marks {
          any own in withdrawals { same_author(mark, own) and withdraws(statements, own, n) }
        }
    }
  }
}

pub spec fn is_withdrawal_in(withdrawal: Withdrawal, papers: [Paper]) -> Bool {
  any each in papers { each.withdrawals.has(withdrawal) }
}

pub fn sorted_withdrawals(papers: [Paper]) -> List<Withdrawal> {
  claim every withdrawal: Withdrawal {
    result.has(withdrawal) == is_withdrawal_in(withdrawal, papers)
  }

  claim result.strictly_sorted((a, b) => a < b)

  var withdrawals = papers.flat_map(each => each.withdrawals)
  withdrawals.sort()
  withdrawals.dedup()
  withdrawals
}

fn mistake_at(withdrawal: Withdrawal, message: Str) -> Mistake {
  Mistake { file: withdrawal.file, line: withdrawal.line, message }
}

fn unknown_withdrawn(withdrawals: [Withdrawal], positions: Map<Name, Size>) -> List<Mistake> {
  claim result.is_empty() == every withdrawal in withdrawals {
    every name in withdrawal.names { positions.has(name) }
  }

  var mistakes = List<Mistake>()
  for withdrawal in withdrawals {
    unknown = withdrawal.names.filter(name => not positions.has(name))
    mistakes.append(
      unknown.map(name => mistake_at(withdrawal, "this withdrawal {refers_to_unknown(name)}"))
    )
  }

  mistakes
}

// Lists, for each statement, the withdrawals that name it.
fn find_mentions(
  withdrawals: [Withdrawal],
  positions: Map<Name, Size>,
  statements: [Statement],
  numbers: [Size],
) -> List<List<Mention>> {
  claim are_mentions(statements, withdrawals, result)

  var mentions = List.filled(statements.size, List<Mention>())
  for at, withdrawal in withdrawals {
    for name in withdrawal.names {
      edit own = mentions[numbers[positions[name]]]
      if own.last()?.withdrawal != at { own.push(Mention { withdrawal: at, name }) }
    }
  }

  mentions
}

fn forbidden_withdrawals(
  statements: [Statement],
  withdrawals: [Withdrawal],
  mentions: [List<Mention>],
) -> List<Mistake> {
  proved require are_mentions(statements, withdrawals, mentions)
  claim result.is_empty() == every n in 0..statements.size { is_agreed(statements, withdrawals, n) }

  var mistakes = List<Mistake>()
  for n, own in mentions {
    if not own.is_empty() {
      mistakes.append(check_authors(statements[n], withdrawals, own))
    }
  }

  mistakes
}

// Repeats are one statement, so a member who could withdraw it alone could silence another's
// objection by repeating it first.
fn check_authors(
  statement: Statement,
  withdrawals: [Withdrawal],
  mentions: [Mention],
) -> List<Mistake> {
  authors = statement.marks.map(mark => spelling.key(mark.author))
  withdrawers = mentions.map(each => spelling.key(withdrawals[each.withdrawal].author))
  (has_put, has_withdrawn) = (Set.of(authors), Set.of(withdrawers))
  holdout = authors.find_where(author => not has_withdrawn.has(author))

  var mistakes = List<Mistake>()
  for at, mention in mentions {
    withdrawal = withdrawals[mention.withdrawal]
    if not has_put.has(withdrawers[at]) {
      mistakes.push(not_its_author(withdrawal, mention.name, statement.lead()))
    } else if holdout is some(other) {
      mistakes.push(not_all_its_authors(withdrawal, mention.name, statement.marks[other]))
    }
  }

  mistakes
}

fn not_its_author(withdrawal: Withdrawal, name: Name, lead: Mark) -> Mistake {
  mistake_at(
    withdrawal,
    "{name} was put by {lead.author} at {lead.place()}; only its author can withdraw it",
  )
}

fn not_all_its_authors(withdrawal: Withdrawal, name: Name, other: Mark) -> Mistake {
  mistake_at(
    withdrawal,
    "{name} was also put by {other.author} at {other.place()}; all who put it must withdraw it",
  )
}
