// What the steps of `join` tell one another about the marks' numbers and order.
part of debate

spec fn goes_by_name(marks: [Mark], labels: [Size]) -> Bool {
  labels.size == marks.size and every a in 0..marks.size {
    every b in 0..marks.size {
      if marks[a].name == marks[b].name { labels[a] == labels[b] }
    }
  }
}

spec fn are_numbered(marks: [Mark], statements: [Statement], numbers: [Size]) -> Bool {
  numbers.size == marks.size
    and (every at, n in numbers { n < statements.size and statements[n].marks.has(marks[at]) })
    and every n, statement in statements {
      every mark in statement.marks {
        any at in 0..marks.size { marks[at] == mark and numbers[at] == n }
      }
    }
}

proof fn numbers_go_by_name(marks: [Mark], statements: [Statement], numbers: [Size]) {
  require are_numbered(marks, statements, numbers), goes_by_name(marks, numbers)
  claim every at, mark in marks { numbers[at] == number_of(statements, mark.name) }

  claim are_filed(marks, statements)
}

proof fn only_copies_tie(marks: [Mark]) {
  require every b in 0..marks.size {
    every a in 0..b { not (marks[b].sort_key() < marks[a].sort_key()) }
  }

  claim every b in 0..marks.size {
    every a in 0..b { not precedes(marks[b], marks[a]) }
  }

  claim every a in marks {
    every b in marks { precedes(a, b) or precedes(b, a) or a == b }
  }
}
