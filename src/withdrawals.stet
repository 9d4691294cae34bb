// Finds the statements that members have withdrawn, and checks that they may.
part of debate

// Says that the withdrawal at this position names a statement, and by which name first. It isn't a
// copy of the withdrawal, since one may name thousands.
pub data Mention { withdrawal: Size, name: Name }

pub spec fn withdraws(statements: [Statement], withdrawal: Withdrawal, n: Int) -> Bool {
  any name in withdrawal.names { number_of(statements, name) == n }
}

pub spec fn has_mention(mentions: [Mention], at: Int) -> Bool {
  any each in mentions { each.withdrawal == at }
}

pub spec fn are_mentions(
  statements: [Statement],
  withdrawals: [Withdrawal],
  mentions: [List<Mention>],
) -> Bool {
  mentions.size == statements.size and every n in 0..mentions.size {
    (every each in mentions[n] {
      each.withdrawal < withdrawals.size and withdraws(statements, withdrawals[each.withdrawal], n)
    })
      and every at, withdrawal in withdrawals {
        if withdraws(statements, withdrawal, n) { has_mention(mentions[n], at) }
      }
  }
}

pub spec fn withdraw_known_names(marks: [Mark], withdrawals: [Withdrawal]) -> Bool {
  every withdrawal in withdrawals { grouping.are_marked(marks, withdrawal.names) }
}

pub spec fn same_author(mark: Mark, withdrawal: Withdrawal) -> Bool {
  key_of(mark.author) == key_of(withdrawal.author)
}

// The mark's author has withdrawn statement n.
pub spec fn has_withdrawn(
  statements: [Statement],
  withdrawals: [Withdrawal],
  mark: Mark,
  n: Int,
) -> Bool {
  any own in withdrawals { same_author(mark, own) and withdraws(statements, own, n) }
}

// Whoever withdraws statement n put it, and all who put it withdraw it.
pub spec fn is_agreed(statements: [Statement], withdrawals: [Withdrawal], n: Int) -> Bool {
  0 <= n < statements.size and every withdrawal in withdrawals {
    if withdraws(statements, withdrawal, n) {
      (any mark in statements[n].marks { same_author(mark, withdrawal) })
        and every mark in statements[n].marks { has_withdrawn(statements, withdrawals, mark, n) }
    }
  }
}

pub spec fn takes_back(marks: [Mark], withdrawal: Withdrawal, mark: Mark) -> Bool {
  any name in withdrawal.names { are_synonyms(marks, name, mark.name) }
}

// The same rule, for one of some marks that may never become a debate.
pub spec fn is_allowed(marks: [Mark], withdrawals: [Withdrawal], mark: Mark) -> Bool {
  every withdrawal in withdrawals {
    if takes_back(marks, withdrawal, mark) {
      (any own in marks {
        are_repeats(marks, own, mark) and same_author(own, withdrawal)
      }) and any own in withdrawals { same_author(mark, own) and takes_back(marks, own, mark) }
    }
  }
}

pub spec fn are_allowed(marks: [Mark], withdrawals: [Withdrawal]) -> Bool {
  withdraw_known_names(marks, withdrawals)
    and every mark in marks { is_allowed(marks, withdrawals, mark) }
}

// Lists, for each statement, the withdrawals that name it.
fn find_mentions(
  withdrawals: [Withdrawal],
  statements: [Statement],
  numbers: Numbers,
) -> List<List<Mention>> {
  proved require are_numbers(statements, numbers)
  claim are_mentions(statements, withdrawals, result)

  var mentions = List.filled(statements.size, List<Mention>())
  for at, withdrawal in withdrawals {
    invariant are_mentions(statements, withdrawals[..at], mentions)

    named = withdrawal.names.map(name => numbers[name])

    spec before = mentions
    add_mentions(edit mentions, at, withdrawal.names, named)
    prove every n in 0..mentions.size {
      every each in mentions[n] {
        has_mention(mentions[n], each.withdrawal)
          and (has_mention(before[n], each.withdrawal)
            or (each.withdrawal == at and named.has(Size(n))))
      }
    }
  }

  mentions
}

// `named` has the statement of each name. One that's named twice is mentioned once.
fn add_mentions(
  edit mentions: List<List<Mention>>,
  withdrawal: Size,
  names: [Name],
  named: [Size],
) {
  claim mentions.size == old mentions.size and every n in 0..mentions.size {
    every at: Int {
      has_mention(mentions[n], at)
        == (has_mention((old mentions)[n], at) or (at == withdrawal and named.has(Size(n))))
    }
  }

  for done, n in named {
    if mentions[n].last()?.withdrawal != withdrawal {
      mentions[n].push(Mention { withdrawal, name: names[done] })
    }
  }
}

fn forbidden_withdrawals(
  statements: [Statement],
  withdrawals: [Withdrawal],
  mentions: [List<Mention>],
) -> List<Mistake> {
  proved require are_mentions(statements, withdrawals, mentions)
  claim result.is_empty() == every n in 0..statements.size { is_agreed(statements, withdrawals, n) }

  var mistakes = List<Mistake>()
  for n, own in mentions {
    if not own.is_empty() {
      mistakes.append(check_authors(statements[n], withdrawals, own))
    }
  }

  mistakes
}

// Repeats are one statement, so a member who could withdraw it alone could silence another's
// objection by repeating it first.
fn check_authors(
  statement: Statement,
  withdrawals: [Withdrawal],
  mentions: [Mention],
) -> List<Mistake> {
  proved require every each in mentions { each.withdrawal < withdrawals.size }
  claim result.is_empty() == every mention in mentions {
    (any mark in statement.marks { same_author(mark, withdrawals[mention.withdrawal]) })
      and every mark in statement.marks {
        any own in mentions { same_author(mark, withdrawals[own.withdrawal]) }
      }
  }

  authors = statement.marks.map(mark => author_key(mark.author))
  withdrawers = mentions.map(each => author_key(withdrawals[each.withdrawal].author))
  prove every a, mark in statement.marks {
    every b, each in mentions {
      same_author(mark, withdrawals[each.withdrawal]) == (authors[a] == withdrawers[b])
    }
  }

  (has_put, has_withdrawn) = (Set.of(authors), Set.of(withdrawers))
  holdout = authors.find_where(author => not has_withdrawn.has(author))

  var mistakes = List<Mistake>()
  for at, mention in mentions {
    invariant mistakes.is_empty()
      == every earlier in 0..at { holdout is none and has_put.has(withdrawers[earlier]) }

    withdrawal = withdrawals[mention.withdrawal]
    if not has_put.has(withdrawers[at]) {
      mistakes.push(not_its_author(withdrawal, mention.name, statement.lead()))
    } else if holdout is some(other) {
      mistakes.push(not_all_its_authors(withdrawal, mention.name, statement.marks[other]))
    }
  }

  mistakes
}

// Authors' names are compared as words are.
fn author_key(author: Text) -> Text {
  claim key_of(author) == result

  spelling.key(author)
}

fn not_its_author(withdrawal: Withdrawal, name: Name, lead: Mark) -> Mistake {
  withdrawal.mistake(
    "{name} was put by {lead.author} at {lead.place()}; only its author can withdraw it"
  )
}

fn not_all_its_authors(withdrawal: Withdrawal, name: Name, other: Mark) -> Mistake {
  withdrawal.mistake(
    "{name} was also put by {other.author} at {other.place()}; all who put it must withdraw it"
  )
}
