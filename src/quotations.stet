// Checks quotations against the debate. They add nothing to it, so one that has no original there
// might be an objection or a withdrawal that nobody would see.
part of debate

pub spec fn are_among(statements: [Statement], xs: [Name], ys: [Name]) -> Bool {
  every x in xs {
    any y in ys { number_of(statements, x) == number_of(statements, y) }
  }
}

// It has the quotation's words and links, and the quotation has one of its statement's names.
pub spec fn is_original_mark(statements: [Statement], mark: Mark, quoted: Mark) -> Bool {
  unwrapped_key_of(mark.words) == unwrapped_key_of(quoted.words)
    and number_of(statements, mark.name) == number_of(statements, quoted.name)
    and are_among(statements, mark.premises, quoted.premises)
    and are_among(statements, quoted.premises, mark.premises)
    and are_among(statements, mark.targets, quoted.targets)
    and are_among(statements, quoted.targets, mark.targets)
}

pub spec fn has_original_mark(joined: Debate, quoted: Mark) -> Bool {
  any mark in joined.marks { is_original_mark(joined.statements, mark, quoted) }
}

pub spec fn is_original_withdrawal(
  statements: [Statement],
  own: Withdrawal,
  quoted: Withdrawal,
) -> Bool {
  unwrapped_key_of(own.words) == unwrapped_key_of(quoted.words)
    and are_among(statements, own.names, quoted.names)
    and are_among(statements, quoted.names, own.names)
}

pub spec fn has_original_withdrawal(joined: Debate, quoted: Withdrawal) -> Bool {
  any own in joined.withdrawals { is_original_withdrawal(joined.statements, own, quoted) }
}

pub spec fn quote_truly(joined: Debate, papers: [Paper]) -> Bool {
  every each in papers {
    (every quoted in each.quoted_marks { has_original_mark(joined, quoted) })
      and every quoted in each.quoted_withdrawals { has_original_withdrawal(joined, quoted) }
  }
}

// What a quotation shares with its original. Names are given as their statements' numbers.
data MarkGist { statement: Int, words: Text, premises: List<Int>, targets: List<Int> }
data WithdrawalGist { words: Text, statements: List<Int> }

fn misquotations(joined: Debate, papers: [Paper]) -> List<Mistake> {
  claim result.is_empty() == quote_truly(joined, papers)

  quoted_marks = papers.flat_map(each => each.quoted_marks)
  quoted_withdrawals = papers.flat_map(each => each.quoted_withdrawals)
  if quoted_marks.is_empty() and quoted_withdrawals.is_empty() { return [] }

  marks_without_originals(joined, quoted_marks)
    + withdrawals_without_originals(joined, quoted_withdrawals)
}

fn marks_without_originals(joined: Debate, quoted_marks: [Mark]) -> List<Mistake> {
  claim result.is_empty() == every quoted in quoted_marks { has_original_mark(joined, quoted) }

  originals = all_mark_gists(joined)
  var mistakes = List<Mistake>()
  for at, quoted in quoted_marks {
    invariant mistakes.is_empty()
      == every earlier in quoted_marks[..at] { has_original_mark(joined, earlier) }

    gist = mark_gist_of(quoted, joined.numbers)
    proof gist_finds_mark(joined, originals, quoted, gist)
    if not originals.has(gist) { mistakes.push(misquoted_mark(quoted, joined)) }
  }

  mistakes
}

fn withdrawals_without_originals(
  joined: Debate,
  quoted_withdrawals: [Withdrawal],
) -> List<Mistake> {
  claim result.is_empty()
    == every quoted in quoted_withdrawals { has_original_withdrawal(joined, quoted) }

  gists = joined.withdrawals.map(own => withdrawal_gist_of(own, joined.numbers))
  originals = Set.of(gists)
  var mistakes = List<Mistake>()
  for at, quoted in quoted_withdrawals {
    invariant mistakes.is_empty()
      == every earlier in quoted_withdrawals[..at] { has_original_withdrawal(joined, earlier) }

    gist = withdrawal_gist_of(quoted, joined.numbers)
    proof gist_finds_withdrawal(joined, gists, quoted, gist)
    if not originals.has(gist) { mistakes.append(misquoted_withdrawal(quoted, joined)) }
  }

  mistakes
}

fn all_mark_gists(joined: Debate) -> Set<MarkGist> {
  claim are_from(joined.numbers, joined.marks, result)
    and are_covered(joined.numbers, joined.marks, result)

  var gists = Set<MarkGist>()
  for n, statement in joined.statements {
    for at, mark in statement.marks {
      invariant every done in joined.statements[..n] {
        are_covered(joined.numbers, done.marks, gists)
      }

      invariant are_covered(joined.numbers, statement.marks[..at], gists)

      _ = gists.add(mark_gist_of(mark, joined.numbers))
    }
  }

  gists
}

fn mark_gist_of(mark: Mark, numbers: Numbers) -> MarkGist {
  claim is_mark_gist(numbers, mark, result)

  MarkGist {
    statement: number_named(mark.name, numbers),
    words: spelling.unwrapped_key(mark.words),
    premises: numbers_of(mark.premises, numbers),
    targets: numbers_of(mark.targets, numbers),
  }
}

fn withdrawal_gist_of(withdrawal: Withdrawal, numbers: Numbers) -> WithdrawalGist {
  claim is_withdrawal_gist(numbers, withdrawal, result)

  WithdrawalGist {
    words: spelling.unwrapped_key(withdrawal.words),
    statements: numbers_of(withdrawal.names, numbers),
  }
}

// An unknown name is -1, as in `number_of`. No original has that, or links to it.
fn number_named(name: Name, numbers: Numbers) -> Int {
  if numbers.get(name) is some(n) { Int(n) } else { -1 }
}

fn numbers_of(names: [Name], numbers: Numbers) -> List<Int> {
  claim are_numbers_of(numbers, names, result)

  var found = names.map(name => number_named(name, numbers))
  found.sort()
  found.dedup()
  found
}

fn misquoted_mark(quoted: Mark, joined: Debate) -> Mistake {
  n = joined.numbers.get(quoted.name) else return quoted.mistake(
    "{quoted.name} is quoted, but no paper marks it; "
      + "add its paper, or if it's your own, begin it on a line with no >"
  )

  original = joined.statements[n].lead()
  quoted.mistake(
    "{quoted.name} is quoted with other words or links than at {original.place()}; "
      + "quote it in full, or delete its braces"
  )
}

fn misquoted_withdrawal(quoted: Withdrawal, joined: Debate) -> List<Mistake> {
  claim result.size > 0

  unknown = quoted.names.filter(name => not joined.numbers.has(name))
  if unknown.size > 0 {
    return unknown.map(name => withdrawal_refers_to_unknown(quoted, name))
  }

  [
    quoted.mistake(
      "this withdrawal is quoted, but no paper has it with these names and words; "
        + "add its paper, quote it in full, or if it's your own, begin it on a line with no >"
    ),
  ]
}
