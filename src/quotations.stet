// Checks quotations against the debate. They add nothing to it, so one that has no original there
// might be an objection that nobody would see.
part of debate

// What a quotation shares with its original. As for a repeat, the name only counts if it isn't
// against anything.
data Gist { name: Name?, words: Text, premises: List<Int>, targets: List<Int> }

fn misquotations(joined: Debate, papers: [Paper]) -> List<Mistake> {
  quoted_marks = papers.flat_map(each => each.quoted_marks)
  quoted_withdrawals = papers.flat_map(each => each.quoted_withdrawals)
  if quoted_marks.is_empty() and quoted_withdrawals.is_empty() { return [] }

  numbers = numbers_by_name(joined.statements)
  originals = gists_of(joined.statements, numbers)
  unmatched = quoted_marks.filter(quoted => not originals.has(gist_of(quoted, numbers)))
  unmatched.map(quoted => misquotation(quoted, joined.statements, numbers))
    + unknown_withdrawn(quoted_withdrawals, numbers)
}

fn numbers_by_name(statements: [Statement]) -> Map<Name, Size> {
  var numbers = Map<Name, Size>()
  for n, statement in statements {
    for mark in statement.marks { numbers[mark.name] = n }
  }

  numbers
}

fn gists_of(statements: [Statement], numbers: Map<Name, Size>) -> Set<Gist> {
  var gists = Set<Gist>()
  for statement in statements {
    for mark in statement.marks { _ = gists.add(gist_of(mark, numbers)) }
  }

  gists
}

fn gist_of(mark: Mark, numbers: Map<Name, Size>) -> Gist {
  Gist {
    name: if mark.targets.is_empty() { mark.name } else { none },
    words: spelling.unwrapped_key(mark.words),
    premises: numbers_of(mark.premises, numbers),
    targets: numbers_of(mark.targets, numbers),
  }
}

// An unknown name is -1, as in `number_of`. No original links to that.
fn numbers_of(names: [Name], numbers: Map<Name, Size>) -> List<Int> {
  var found = names.map(name => if numbers.get(name) is some(n) { Int(n) } else { -1 })
  found.sort()
  found.dedup()
  found
}

fn misquotation(quoted: Mark, statements: [Statement], numbers: Map<Name, Size>) -> Mistake {
  n = numbers.get(quoted.name) else return mistake_in(
    quoted,
    "{quoted.name} is quoted, but no paper marks it; "
      + "add its paper, or if it's your own, begin it on a line with no >",
  )

  original = statements[n].lead()
  mistake_in(
    quoted,
    "{quoted.name} is quoted with other words or links than at {original.place()}; "
      + "quote it in full, or delete its braces",
  )
}
