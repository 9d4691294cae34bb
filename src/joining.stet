// Joins the marks of all the papers into one debate, or refuses them.
part of debate

pub spec fn can_be_joined(marks: [Mark]) -> Bool {
  links_are_known(marks)
    and names_are_clear(marks)
    and has_no_near_repeats(marks)
    and merges_no_proposals(marks)
}

pub data Refused { mistakes: List<Mistake> }

pub fn join(papers: [Paper]) -> Debate {
  // No verdict comes from papers with a mark that couldn't be read.
  claim if succeeds {
    every each in papers { each.mistakes.is_empty() }
  }

  // The debate has all the papers' marks, and no others.
  claim if succeeds {
    every mark: Mark { result.marks.has(mark) == mark.is_in(papers) }
  }

  claim if succeeds {
    every each: Withdrawal { result.withdrawals.has(each) == each.is_in(papers) }
  }

  // Papers that can be read are refused just for a name that's unknown or means two things, for a
  // near repeat, for two proposals that would become one, for a withdrawal that isn't allowed, or
  // for a quotation of something that isn't there.
  claim if every each in papers { each.mistakes.is_empty() } {
    if sorted_marks(papers) returns marks and sorted_withdrawals(papers) returns withdrawals {
      succeeds
        == (can_be_joined(marks)
          and are_allowed(marks, withdrawals)
          and join_marks(marks, withdrawals) returns made
          and quote_truly(made, papers))
    }
  }

  // No objection is lost in a quotation.
  claim if succeeds { quote_truly(result, papers) }

  // Nothing else about the papers counts, so no quotation does.
  claim if succeeds {
    identical(result, join_marks(sorted_marks(papers), sorted_withdrawals(papers)))
  }

  // These come first, since a mark that wasn't read would make its name look unknown too.
  refuse_any(papers.flat_map(each => each.mistakes))
  joined = join_marks(sorted_marks(papers), sorted_withdrawals(papers))
  refuse_any(misquotations(joined, papers))
  joined
}

fn join_marks(marks: [Mark], withdrawals: [Withdrawal]) -> Debate {
  claim succeeds == (can_be_joined(marks) and are_allowed(marks, withdrawals))
  claim if succeeds { result.marks == marks and result.withdrawals == withdrawals }

  positions = first_positions(marks)
  refuse_any(unknown_in_marks(marks, positions) + unknown_in_withdrawals(withdrawals, positions))

  keys = marks.map(mark => spelling.key(mark.words))
  labels = grouping.label(marks, keys, positions)
  refuse_any(name_clashes(marks, positions, labels))

  (statements, numbers) = make_statements(marks, labels, positions)
  proof synonyms_share_a_number(marks, statements)
  proof agreed_is_allowed(marks, statements, withdrawals)
  mentions = find_mentions(withdrawals, statements, numbers)
  refuse_any(
    near_repeats(marks, keys, labels, numbers)
      + merged_proposals(marks, labels)
      + forbidden_withdrawals(statements, withdrawals, mentions)
  )

  links = make_links(marks, statements, numbers)
  is_withdrawn = mentions.map(own => own.size > 0)
  proof mentioned_are_withdrawn(statements, withdrawals, mentions)
  Debate {
    statements,
    verdicts: verdicts.judge(links, is_withdrawn),
    links,
    mentions,
    numbers,
    withdrawals,
    marks: proof_only(marks),
  }
}

fn refuse_any(take mistakes: List<Mistake>) {
  claim succeeds == (old mistakes).is_empty()

  if mistakes.is_empty() { return }
  mistakes.sort()
  mistakes.dedup()
  fail Refused { mistakes }
}
