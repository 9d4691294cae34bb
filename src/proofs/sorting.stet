// Why sorting leaves no trace of the order of the papers.
part of debate

proof fn only_copied_marks_tie(marks: [Mark]) {
  require every b in 0..marks.size {
    every a in 0..b { not (marks[b].sort_key() < marks[a].sort_key()) }
  }

  claim every b in 0..marks.size {
    every a in 0..b { not marks[b].precedes(marks[a]) }
  }

  claim every a in marks {
    every b in marks { a.precedes(b) or b.precedes(a) or a == b }
  }
}

proof fn only_copied_withdrawals_tie(withdrawals: [Withdrawal]) {
  require every b in 0..withdrawals.size {
    every a in 0..b { not (withdrawals[b].sort_key() < withdrawals[a].sort_key()) }
  }

  claim every b in 0..withdrawals.size {
    every a in 0..b { not withdrawals[b].precedes(withdrawals[a]) }
  }

  claim every a in withdrawals {
    every b in withdrawals { a.precedes(b) or b.precedes(a) or a == b }
  }
}
