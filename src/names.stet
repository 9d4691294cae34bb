// Refuses a name that no paper marks, or that means two things.
part of debate

// A name is only marked again for a repeat.
pub spec fn names_are_clear(marks: [Mark]) -> Bool {
  every a in marks {
    every b in marks {
      if a.name == b.name { are_repeats(marks, a, b) }
    }
  }
}

pub spec fn are_synonyms(marks: [Mark], x: Name, y: Name) -> Bool {
  any a in marks {
    any b in marks { a.name == x and b.name == y and are_repeats(marks, a, b) }
  }
}

fn first_positions(marks: [Mark]) -> Map<Name, Size> {
  claim grouping.is_index(marks, result)

  var positions = Map<Name, Size>()
  for at, mark in marks { _ = positions.get_or_insert(mark.name, at) }
  positions
}

fn unknown_in_marks(marks: [Mark], positions: Map<Name, Size>) -> List<Mistake> {
  proved require grouping.is_index(marks, positions)
  claim result.is_empty() == links_are_known(marks)

  var mistakes = List<Mistake>()
  for at, mark in marks {
    invariant mistakes.is_empty() == every earlier in marks[..at] {
      grouping.are_marked(marks, earlier.premises) and grouping.are_marked(marks, earlier.targets)
    }

    unknown = (mark.premises + mark.targets).filter(name => not positions.has(name))
    mistakes.append(unknown.map(name => mark_refers_to_unknown(mark, name)))
  }

  mistakes
}

fn unknown_in_withdrawals(withdrawals: [Withdrawal], positions: Map<Name, Size>) -> List<Mistake> {
  claim result.is_empty() == every withdrawal in withdrawals {
    every name in withdrawal.names { positions.has(name) }
  }

  var mistakes = List<Mistake>()
  for withdrawal in withdrawals {
    unknown = withdrawal.names.filter(name => not positions.has(name))
    mistakes.append(unknown.map(name => withdrawal_refers_to_unknown(withdrawal, name)))
  }

  mistakes
}

fn mark_refers_to_unknown(mark: Mark, name: Name) -> Mistake {
  mark.mistake("{mark.name} {refers_to_unknown(name)}")
}

fn withdrawal_refers_to_unknown(withdrawal: Withdrawal, name: Name) -> Mistake {
  withdrawal.mistake("this withdrawal {refers_to_unknown(name)}")
}

fn refers_to_unknown(name: Name) -> Text { "refers to \"{name}\", which no paper marks" }

// A name may be used again only for a repeat.
fn name_clashes(marks: [Mark], positions: Map<Name, Size>, labels: [Size]) -> List<Mistake> {
  proved require grouping.is_index(marks, positions), labels.size == marks.size
  claim result.is_empty() == goes_by_name(marks, labels)

  var mistakes = List<Mistake>()
  for at, mark in marks {
    invariant mistakes.is_empty() == every earlier in 0..at {
      positions.get(marks[earlier].name) is some(named) and labels[earlier] == labels[named]
    }

    first = positions[mark.name]
    if labels[at] == labels[first] { continue }

    place = marks[first].place()
    mistakes.push(mark.mistake("{mark.name} is also marked at {place}, with other words or links"))
  }

  mistakes
}
