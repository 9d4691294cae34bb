// Refuses two proposals with different names that would become one statement.
part of debate

pub spec fn are_two_proposals(a: Mark, b: Mark) -> Bool {
  a.kind == :proposal and b.kind == :proposal and a.name != b.name
}

pub spec fn keeps_proposals_apart(marks: [Mark], statements: [Statement]) -> Bool {
  every a in marks {
    every b in marks {
      if are_two_proposals(a, b) {
        number_of(statements, a.name) != number_of(statements, b.name)
      }
    }
  }
}

pub spec fn merges_no_proposals(marks: [Mark]) -> Bool {
  every a in marks {
    every b in marks {
      if are_two_proposals(a, b) { not are_repeats(marks, a, b) }
    }
  }
}

// If two proposals were one statement, an objection to either would defeat both.
fn merged_proposals(marks: [Mark], labels: [Size]) -> List<Mistake> {
  proved require grouping.is_labeling(marks, labels)
  claim result.is_empty() == merges_no_proposals(marks)

  var firsts = Map<Size, Size>(), mistakes = List<Mistake>()
  for at, mark in marks {
    invariant every label: Size {
      if firsts.get(label) is some(n) {
        n < at and labels[n] == label and marks[n].kind == :proposal
      }
    }

    invariant every n in 0..at { marks[n].kind != :proposal or firsts.has(labels[n]) }
    invariant mistakes.is_empty() == every a in 0..at {
      every b in 0..at {
        labels[a] != labels[b] or not are_two_proposals(marks[a], marks[b])
      }
    }

    if mark.kind != :proposal { continue }

    first = marks[firsts.get_or_insert(labels[at], at)]
    if first.name != mark.name { mistakes.push(merged_proposal(mark, first)) }
  }

  mistakes
}

fn merged_proposal(mark: Mark, other: Mark) -> Mistake {
  mark.mistake(
    "{mark.name} would become one proposal with {other.name} at {other.place()}; "
      + "use one name, or reword one"
  )
}
