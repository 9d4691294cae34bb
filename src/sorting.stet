// Puts the papers' marks and withdrawals in order, so that nothing that comes after can depend on
// the order of the papers.
part of debate

pub fn sorted_marks(papers: [Paper]) -> List<Mark> {
  claim every mark: Mark { result.has(mark) == mark.is_in(papers) }
  claim result.strictly_sorted((a, b) => a.precedes(b))

  var marks = papers.flat_map(each => each.marks)
  marks.sort_by(mark => mark.sort_key())
  prove every b in 0..marks.size {
    every a in 0..b { not (marks[b].sort_key() < marks[a].sort_key()) }
  }

  proof only_copied_marks_tie(marks)
  marks.dedup()
  marks
}

pub fn sorted_withdrawals(papers: [Paper]) -> List<Withdrawal> {
  claim every withdrawal: Withdrawal { result.has(withdrawal) == withdrawal.is_in(papers) }

  claim result.strictly_sorted((a, b) => a.precedes(b))

  var withdrawals = papers.flat_map(each => each.withdrawals)
  withdrawals.sort_by(each => each.sort_key())
  prove every b in 0..withdrawals.size {
    every a in 0..b { not (withdrawals[b].sort_key() < withdrawals[a].sort_key()) }
  }

  proof only_copied_withdrawals_tie(withdrawals)
  withdrawals.dedup()
  withdrawals
}
