// Makes one statement of each mark and its repeats, and numbers the statements.
part of debate

// A mark and its repeats.
pub type Statement { pub readonly marks: List<Mark> } where marks.size > 0
  // A proposal is only ever credited to a member who proposed it.
  claim every mark in @marks {
    if mark.kind == :proposal { @marks[0].kind == :proposal }
  }

fn Statement.add(edit self, repeat: Mark) {
  claim every mark: Mark {
    @marks.has(mark) == (mark == repeat or (old @marks).has(mark))
  }

  if repeat.kind == :proposal and not @is_proposal() {
    @marks.insert(0, repeat)
  } else {
    @marks.push(repeat)
  }
}

// The mark that gives the statement its name, kind, words and author.
pub fn Statement.lead(self) -> read Mark { @marks[0] }

pub fn Statement.name(self) -> Str { @lead().name }
pub fn Statement.is_proposal(self) -> Bool { @lead().kind == :proposal }

// The first statement that has a mark of this name. It's -1 if there's none.
pub spec fn number_of(statements: [Statement], name: Name) -> Int {
  opaque

  statements.find_where(statement => statement.marks.any(mark => mark.name == name)) else -1
}

// Goes from each of a statement's names to its number. The code always finds a statement this way.
pub type Numbers = Map<Name, Size>

pub spec fn number_in(numbers: Numbers, name: Name) -> Int {
  if numbers.get(name) is some(n) { Int(n) } else { -1 }
}

pub spec fn are_numbers(statements: [Statement], numbers: Numbers) -> Bool {
  every name: Name { number_in(numbers, name) == number_of(statements, name) }
}

pub spec fn are_filed(marks: [Mark], statements: [Statement]) -> Bool {
  (every mark in marks {
    n = number_of(statements, mark.name)
    0 <= n < statements.size and statements[n].marks.has(mark)
  })
    and every n, statement in statements {
      every mark in statement.marks { marks.has(mark) and number_of(statements, mark.name) == n }
    }
}

pub spec fn joins_just_repeats(marks: [Mark], statements: [Statement]) -> Bool {
  every a in marks {
    every b in marks {
      (number_of(statements, a.name) == number_of(statements, b.name)) == are_repeats(marks, a, b)
    }
  }
}

// `positions` already has every name, so it's quicker to turn that into the numbers than to fill
// another map.
fn make_statements(
  marks: [Mark],
  labels: [Size],
  take positions: Map<Name, Size>,
) -> (List<Statement>, Numbers) {
  proved require grouping.is_index(marks, positions), grouping.is_labeling(marks, labels)
  proved require goes_by_name(marks, labels)
  claim are_filed(marks, result.0) and joins_just_repeats(marks, result.0)
  claim are_numbers(result.0, result.1)

  (statements, by_mark) = gather_repeats(marks, labels)
  proof numbers_go_by_name(marks, statements, by_mark)
  for _, edit at in positions { at = by_mark[at] }
  (statements, positions)
}

// Makes one statement for each label, and returns the number that each mark went to.
fn gather_repeats(marks: [Mark], labels: [Size]) -> (List<Statement>, List<Size>) {
  proved require labels.size == marks.size
  claim are_numbered(marks, result.0, result.1)
  claim every a in 0..marks.size {
    every b in 0..marks.size { (result.1[a] == result.1[b]) == (labels[a] == labels[b]) }
  }

  var statements = List<Statement>(), by_mark = List<Size>(), by_label = Map<Size, Size>()
  spec var label_of = List<Size>()
  for at, mark in marks {
    invariant are_numbered(marks[..at], statements, by_mark), label_of.size == statements.size
    invariant every earlier in 0..at { by_label.get(labels[earlier]) == by_mark[earlier] }
    invariant every label, n in by_label { n < statements.size and label_of[n] == label }

    number = by_label.get_or_insert(labels[at], statements.size)
    if number == statements.size {
      statements.push(Statement { marks: [mark] })
      spec label_of = label_of + [labels[at]]
    } else {
      statements[number].add(mark)
    }

    by_mark.push(number)
  }

  (statements, by_mark)
}
