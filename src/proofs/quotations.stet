// Why a quotation has an original exactly when some mark or withdrawal has its gist.
part of debate

spec fn are_numbers_of(numbers: Numbers, names: [Name], found: [Int]) -> Bool {
  found.strictly_sorted((a, b) => a < b)
    and (every name in names { found.has(number_in(numbers, name)) })
    and every n in found {
      any name in names { number_in(numbers, name) == n }
    }
}

spec fn is_mark_gist(numbers: Numbers, mark: Mark, gist: MarkGist) -> Bool {
  gist.statement == number_in(numbers, mark.name)
    and unwrapped_key_of(mark.words) == gist.words
    and are_numbers_of(numbers, mark.premises, gist.premises)
    and are_numbers_of(numbers, mark.targets, gist.targets)
}

spec fn is_withdrawal_gist(numbers: Numbers, withdrawal: Withdrawal, gist: WithdrawalGist) -> Bool {
  unwrapped_key_of(withdrawal.words) == gist.words
    and are_numbers_of(numbers, withdrawal.names, gist.statements)
}

spec fn are_covered(numbers: Numbers, marks: [Mark], gists: Set<MarkGist>) -> Bool {
  every mark in marks {
    any gist in gists { is_mark_gist(numbers, mark, gist) }
  }
}

spec fn are_from(numbers: Numbers, marks: [Mark], gists: Set<MarkGist>) -> Bool {
  every gist in gists {
    any mark in marks { is_mark_gist(numbers, mark, gist) }
  }
}

proof fn same_numbers(
  statements: [Statement],
  numbers: Numbers,
  xs: [Name],
  ys: [Name],
  a: [Int],
  b: [Int],
) {
  require are_numbers(statements, numbers),
    are_numbers_of(numbers, xs, a),
    are_numbers_of(numbers, ys, b)
  claim (a == b) == (are_among(statements, xs, ys) and are_among(statements, ys, xs))

  if are_among(statements, xs, ys) and are_among(statements, ys, xs) {
    same_members_sorted(a, b, (x, y) => x < y)
  }
}

proof fn same_mark_gist(
  statements: [Statement],
  numbers: Numbers,
  mark: Mark,
  quoted: Mark,
  a: MarkGist,
  b: MarkGist,
) {
  require are_numbers(statements, numbers),
    is_mark_gist(numbers, mark, a),
    is_mark_gist(numbers, quoted, b)
  claim (a == b) == is_original_mark(statements, mark, quoted)

  same_numbers(statements, numbers, mark.premises, quoted.premises, a.premises, b.premises)
  same_numbers(statements, numbers, mark.targets, quoted.targets, a.targets, b.targets)
}

proof fn gist_finds_mark(joined: Debate, originals: Set<MarkGist>, quoted: Mark, gist: MarkGist) {
  require is_mark_gist(joined.numbers, quoted, gist)
  require are_from(joined.numbers, joined.marks, originals),
    are_covered(joined.numbers, joined.marks, originals)
  claim originals.has(gist) == has_original_mark(joined, quoted)

  prove every mark in joined.marks {
    every own: MarkGist {
      if is_mark_gist(joined.numbers, mark, own) {
        (own == gist) == is_original_mark(joined.statements, mark, quoted)
      }
    }
  } by {
    same_mark_gist(joined.statements, joined.numbers, mark, quoted, own, gist)
  }
}

proof fn gist_finds_withdrawal(
  joined: Debate,
  gists: [WithdrawalGist],
  quoted: Withdrawal,
  gist: WithdrawalGist,
) {
  require is_withdrawal_gist(joined.numbers, quoted, gist)
  require gists.size == joined.withdrawals.size
  require every at, own in joined.withdrawals { is_withdrawal_gist(joined.numbers, own, gists[at]) }
  claim gists.has(gist) == has_original_withdrawal(joined, quoted)

  prove every at, own in joined.withdrawals {
    (gists[at] == gist) == is_original_withdrawal(joined.statements, own, quoted)
  } by {
    same_numbers(
      joined.statements,
      joined.numbers,
      own.names,
      quoted.names,
      gists[at].statements,
      gist.statements,
    )
  }
}
