// What the steps of `join` tell one another about the marks' numbers and order.
part of debate

spec fn goes_by_name(marks: [Mark], labels: [Size]) -> Bool {
  labels.size == marks.size and every a in 0..marks.size {
    every b in 0..marks.size {
      if marks[a].name == marks[b].name { labels[a] == labels[b] }
    }
  }
}

spec fn are_numbered(marks: [Mark], statements: [Statement], numbers: [Size]) -> Bool {
  numbers.size == marks.size
    and (every at, n in numbers { n < statements.size and statements[n].marks.has(marks[at]) })
    and every n, statement in statements {
      every mark in statement.marks {
        any at in 0..marks.size { marks[at] == mark and numbers[at] == n }
      }
    }
}

proof fn numbers_go_by_name(marks: [Mark], statements: [Statement], numbers: [Size]) {
  require are_numbered(marks, statements, numbers), goes_by_name(marks, numbers)
  claim every at, mark in marks { numbers[at] == number_of(statements, mark.name) }

  claim are_filed(marks, statements)
}

proof fn only_copies_tie(marks: [Mark]) {
  require every b in 0..marks.size {
    every a in 0..b { not (marks[b].sort_key() < marks[a].sort_key()) }
  }

  claim every b in 0..marks.size {
    every a in 0..b { not precedes(marks[b], marks[a]) }
  }

  claim every a in marks {
    every b in marks { precedes(a, b) or precedes(b, a) or a == b }
  }
}

// What `is_agreed` asks for one mark of statement n.
spec fn agrees(statements: [Statement], withdrawals: [Withdrawal], mark: Mark, n: Int) -> Bool {
  0 <= n < statements.size and every withdrawal in withdrawals {
    if withdraws(statements, withdrawal, n) {
      (any own in statements[n].marks { same_author(own, withdrawal) })
        and has_withdrawn(statements, withdrawals, mark, n)
    }
  }
}

proof fn allowed_in_statement(
  marks: [Mark],
  statements: [Statement],
  withdrawals: [Withdrawal],
  mark: Mark,
) {
  require are_filed(marks, statements), joins_just_repeats(marks, statements)
  require withdraw_known_names(marks, withdrawals), marks.has(mark)
  claim is_allowed(marks, withdrawals, mark)
    == agrees(statements, withdrawals, mark, number_of(statements, mark.name))

  n = number_of(statements, mark.name)
  prove every each in withdrawals {
    takes_back(marks, each, mark) == withdraws(statements, each, n)
  }

  prove every own: Mark {
    statements[n].marks.has(own) == (marks.has(own) and are_repeats(marks, own, mark))
  }

  prove has_withdrawn(statements, withdrawals, mark, n)
    == any own in withdrawals { same_author(mark, own) and takes_back(marks, own, mark) }
}

proof fn agreed_is_allowed(marks: [Mark], statements: [Statement], withdrawals: [Withdrawal]) {
  require are_filed(marks, statements), joins_just_repeats(marks, statements)
  require withdraw_known_names(marks, withdrawals)
  claim are_allowed(marks, withdrawals)
    == every n in 0..statements.size { is_agreed(statements, withdrawals, n) }

  prove every mark in marks {
    is_allowed(marks, withdrawals, mark)
      == agrees(statements, withdrawals, mark, number_of(statements, mark.name))
  } by {
    allowed_in_statement(marks, statements, withdrawals, mark)
  }

  prove every n in 0..statements.size {
    is_agreed(statements, withdrawals, n)
      == every mark in statements[n].marks { agrees(statements, withdrawals, mark, n) }
  }
}

proof fn mentioned_are_withdrawn(
  statements: [Statement],
  withdrawals: [Withdrawal],
  mentions: [List<Mention>],
) {
  require are_mentions(statements, withdrawals, mentions)
  claim every n, own in mentions {
    (own.size > 0) == any each in withdrawals { withdraws(statements, each, n) }
  }
}

proof fn only_copied_withdrawals_tie(withdrawals: [Withdrawal]) {
  require every b in 0..withdrawals.size {
    every a in 0..b { not (withdrawals[b].sort_key() < withdrawals[a].sort_key()) }
  }

  claim every b in 0..withdrawals.size {
    every a in 0..b { not is_earlier(withdrawals[b], withdrawals[a]) }
  }

  claim every a in withdrawals {
    every b in withdrawals { is_earlier(a, b) or is_earlier(b, a) or a == b }
  }
}
