// Why each name belongs to just one statement.
part of debate

spec fn goes_by_name(marks: [Mark], labels: [Size]) -> Bool {
  labels.size == marks.size and every a in 0..marks.size {
    every b in 0..marks.size {
      if marks[a].name == marks[b].name { labels[a] == labels[b] }
    }
  }
}

spec fn are_numbered(marks: [Mark], statements: [Statement], by_mark: [Size]) -> Bool {
  by_mark.size == marks.size
    and (every at, n in by_mark { n < statements.size and statements[n].marks.has(marks[at]) })
    and every n, statement in statements {
      every mark in statement.marks {
        any at in 0..marks.size { marks[at] == mark and by_mark[at] == n }
      }
    }
}

proof fn numbers_go_by_name(marks: [Mark], statements: [Statement], by_mark: [Size]) {
  require are_numbered(marks, statements, by_mark), goes_by_name(marks, by_mark)
  claim every at, mark in marks { by_mark[at] == number_of(statements, mark.name) }

  claim are_filed(marks, statements)
}
