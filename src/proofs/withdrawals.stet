// Why the rule for withdrawals is the same for marks as for the statements that they make.
part of debate

// What `is_agreed` asks for one mark of statement n.
spec fn agrees(statements: [Statement], withdrawals: [Withdrawal], mark: Mark, n: Int) -> Bool {
  0 <= n < statements.size and every withdrawal in withdrawals {
    if withdraws(statements, withdrawal, n) {
      (any own in statements[n].marks { same_author(own, withdrawal) })
        and has_withdrawn(statements, withdrawals, mark, n)
    }
  }
}

proof fn allowed_in_statement(
  marks: [Mark],
  statements: [Statement],
  withdrawals: [Withdrawal],
  mark: Mark,
) {
  require are_filed(marks, statements), joins_just_repeats(marks, statements)
  require withdraw_known_names(marks, withdrawals), marks.has(mark)
  claim is_allowed(marks, withdrawals, mark)
    == agrees(statements, withdrawals, mark, number_of(statements, mark.name))

  n = number_of(statements, mark.name)
  prove every each in withdrawals {
    takes_back(marks, each, mark) == withdraws(statements, each, n)
  }

  prove every own: Mark {
    statements[n].marks.has(own) == (marks.has(own) and are_repeats(marks, own, mark))
  }

  prove has_withdrawn(statements, withdrawals, mark, n)
    == any own in withdrawals { same_author(mark, own) and takes_back(marks, own, mark) }
}

proof fn agreed_is_allowed(marks: [Mark], statements: [Statement], withdrawals: [Withdrawal]) {
  require are_filed(marks, statements), joins_just_repeats(marks, statements)
  require withdraw_known_names(marks, withdrawals)
  claim are_allowed(marks, withdrawals)
    == every n in 0..statements.size { is_agreed(statements, withdrawals, n) }

  prove every mark in marks {
    is_allowed(marks, withdrawals, mark)
      == agrees(statements, withdrawals, mark, number_of(statements, mark.name))
  } by {
    allowed_in_statement(marks, statements, withdrawals, mark)
  }

  prove every n in 0..statements.size {
    is_agreed(statements, withdrawals, n)
      == every mark in statements[n].marks { agrees(statements, withdrawals, mark, n) }
  }
}

proof fn mentioned_are_withdrawn(
  statements: [Statement],
  withdrawals: [Withdrawal],
  mentions: [List<Mention>],
) {
  require are_mentions(statements, withdrawals, mentions)
  claim every n, own in mentions {
    (own.size > 0) == any each in withdrawals { withdraws(statements, each, n) }
  }
}
