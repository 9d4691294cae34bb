// Refuses a mark that has another's letters and digits, and a target in common with it, but isn't
// its repeat.
part of debate

pub spec fn share_a_target(statements: [Statement], a: Mark, b: Mark) -> Bool {
  any x in a.targets {
    any y in b.targets { number_of(statements, x) == number_of(statements, y) }
  }
}

pub spec fn faces_letters_once(marks: [Mark], statements: [Statement]) -> Bool {
  every a in marks {
    every b in marks {
      if letters_of(a.words) == letters_of(b.words) and share_a_target(statements, a, b) {
        number_of(statements, a.name) == number_of(statements, b.name)
      }
    }
  }
}

pub spec fn are_against_the_same(marks: [Mark], a: Mark, b: Mark) -> Bool {
  any x in a.targets {
    any y in b.targets { are_synonyms(marks, x, y) }
  }
}

// Two marks with the same letters and digits, against a statement in common, are repeats.
pub spec fn has_no_near_repeats(marks: [Mark]) -> Bool {
  every a in marks {
    every b in marks {
      if letters_of(a.words) == letters_of(b.words) and are_against_the_same(marks, a, b) {
        are_repeats(marks, a, b)
      }
    }
  }
}

// Nobody can tell whether an answer to some words also covers them with other links, or in another
// spelling. Each mark is only compared with the first to put its letters against a statement, so
// that many don't take long.
fn near_repeats(marks: [Mark], keys: [Text], labels: [Size], numbers: Numbers) -> List<Mistake> {
  proved require grouping.is_labeling(marks, labels), number_just_repeats(marks, numbers)
  proved require links_are_known(marks), grouping.are_keys(marks, keys)
  claim result.is_empty() == has_no_near_repeats(marks)

  letter_groups = group_by_letters(marks, keys)
  firsts = first_against(marks, numbers, letter_groups)
  var mistakes = List<Mistake>()
  for at, mark in marks {
    invariant mistakes.is_empty()
      == follow_firsts(marks, labels, numbers, letter_groups, firsts, at)

    others = mark.targets.map(name => firsts[(letter_groups[at], numbers[name])])
    if others.find_where(other => labels[other] != labels[at]) is some(link) {
      first = others[link]
      mistakes.push(near_repeat(mark, marks[first], mark.targets[link], keys[at] == keys[first]))
    }
  }

  proof firsts_are_enough(marks, labels, numbers, letter_groups, firsts)
  mistakes
}

// Goes from a letter group and a statement's number to the first mark that put the one against the
// other.
fn first_against(marks: [Mark], numbers: Numbers, letter_groups: [Size]) -> Map<(Size, Int), Size> {
  proved require letter_groups.size == marks.size
  claim are_noted(marks, numbers, letter_groups, result, marks.size)
  claim are_witnessed(marks, numbers, letter_groups, result)

  var firsts = Map<(Size, Int), Size>()
  for at, mark in marks {
    for link, name in mark.targets {
      invariant are_noted(marks, numbers, letter_groups, firsts, at)
      invariant every earlier in mark.targets[..link] {
        firsts.has((letter_groups[at], number_in(numbers, earlier)))
      }

      _ = firsts.get_or_insert((letter_groups[at], numbers[name]), at)
    }
  }

  firsts
}

// Marks get the same number if they have the same letters and digits.
fn group_by_letters(marks: [Mark], keys: [Text]) -> List<Size> {
  proved require grouping.are_keys(marks, keys)
  claim are_letter_groups(marks, result)

  var firsts = Map<Text, Size>(), letter_groups = List<Size>()
  for at in 0..marks.size {
    invariant letter_groups.size == at and every n in 0..at {
      letters_of(marks[n].words) is some(letters) and firsts.get(letters) == letter_groups[n]
    }

    invariant every letters, n in firsts { n < at and letters_of(marks[n].words) == letters }

    letter_groups.push(firsts.get_or_insert(spelling.letters(keys[at]), at))
  }

  letter_groups
}

fn near_repeat(mark: Mark, other: Mark, target: Name, has_same_words: Bool) -> Mistake {
  (shared, advice) = if has_same_words {
    ("words", "repeat its links exactly, or reword it")
  } else {
    ("letters and digits", "copy the words exactly or reword them")
  }

  mark.mistake(
    "{mark.name} has the same {shared} as {other.name} at {other.place()}, "
      + "and both are against {target}; {advice}"
  )
}
