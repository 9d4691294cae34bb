// Why it's enough to compare each mark with the first to put its letters against a statement.
part of debate

import ../repeats

spec fn are_letter_groups(marks: [Mark], letter_groups: [Size]) -> Bool {
  letter_groups.size == marks.size and every a in 0..marks.size {
    every b in 0..marks.size {
      (letter_groups[a] == letter_groups[b])
        == (letters_of(marks[a].words) == letters_of(marks[b].words))
    }
  }
}

spec fn number_just_repeats(marks: [Mark], numbers: Numbers) -> Bool {
  every a in marks {
    every b in marks {
      (number_in(numbers, a.name) == number_in(numbers, b.name)) == are_repeats(marks, a, b)
    }
  }
}

// `firsts` has an entry for each target of the first `done` marks.
spec fn are_noted(
  marks: [Mark],
  numbers: Numbers,
  letter_groups: [Size],
  firsts: Map<(Size, Int), Size>,
  done: Int,
) -> Bool {
  0 <= done <= marks.size == letter_groups.size
    and (every at in 0..done {
      every name in marks[at].targets { firsts.has((letter_groups[at], number_in(numbers, name))) }
    })
}

// Each entry of `firsts` is a mark that does put those letters against that statement.
spec fn are_witnessed(
  marks: [Mark],
  numbers: Numbers,
  letter_groups: [Size],
  firsts: Map<(Size, Int), Size>,
) -> Bool {
  marks.size == letter_groups.size and every key: (Size, Int) {
    if firsts.get(key) is some(at) {
      at < marks.size
        and letter_groups[at] == key.0
        and any name in marks[at].targets { number_in(numbers, name) == key.1 }
    }
  }
}

// The first `done` marks repeat the entry for each of their targets.
spec fn follow_firsts(
  marks: [Mark],
  labels: [Size],
  numbers: Numbers,
  letter_groups: [Size],
  firsts: Map<(Size, Int), Size>,
  done: Int,
) -> Bool {
  0 <= done <= marks.size == letter_groups.size and every at in 0..done {
    every name in marks[at].targets {
      firsts.get((letter_groups[at], number_in(numbers, name))) is some(first)
        and repeats.together(labels, at, first)
    }
  }
}

proof fn firsts_are_enough(
  marks: [Mark],
  labels: [Size],
  numbers: Numbers,
  letter_groups: [Size],
  firsts: Map<(Size, Int), Size>,
) {
  require grouping.is_labeling(marks, labels), number_just_repeats(marks, numbers)
  require links_are_known(marks), are_letter_groups(marks, letter_groups)
  require are_noted(marks, numbers, letter_groups, firsts, marks.size)
  require are_witnessed(marks, numbers, letter_groups, firsts)
  claim follow_firsts(marks, labels, numbers, letter_groups, firsts, marks.size)
    == has_no_near_repeats(marks)

  prove every a in marks {
    every b in marks {
      are_against_the_same(marks, a, b) == any x in a.targets {
        any y in b.targets { number_in(numbers, x) == number_in(numbers, y) }
      }
    }
  }
}

proof fn synonyms_share_a_number(marks: [Mark], statements: [Statement]) {
  require links_are_known(marks), joins_just_repeats(marks, statements)
  claim every a in marks {
    every b in marks {
      are_against_the_same(marks, a, b) == share_a_target(statements, a, b)
    }
  }
}
