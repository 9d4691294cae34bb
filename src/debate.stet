// Joins the marks of all the papers into one debate. The marks are sorted first, so nothing that
// comes after can depend on the order of the papers.
part near_repeats, proposals, quotations, withdrawals
part proofs/debate, proofs/near_repeats, proofs/quotations

import ./grouping { are_repeats, links_are_known, words_key }
import ./paper { Mark, Mistake, Name, Paper, Withdrawal }
import ./spelling
import ./verdicts { History, Link, Verdict }

// A mark and its repeats.
pub type Statement { pub readonly marks: List<Mark> } where marks.size > 0
  // A proposal is only ever credited to a member who proposed it.
  claim every mark in @marks {
    if mark.kind == :proposal { @marks[0].kind == :proposal }
  }

fn Statement.add(edit self, repeat: Mark) {
  claim every mark: Mark {
    @marks.has(mark) == (mark == repeat or (old @marks).has(mark))
  }

  if repeat.kind == :proposal and not @is_proposal() {
    @marks.insert(0, repeat)
  } else {
    @marks.push(repeat)
  }
}

// The mark that gives the statement its name, kind, words and author.
pub fn Statement.lead(self) -> read Mark { @marks[0] }

pub fn Statement.name(self) -> Str { @lead().name }
pub fn Statement.is_proposal(self) -> Bool { @lead().kind == :proposal }

// The first four lists go by the statements' numbers, which are in order of their first names.
pub type Debate {
  pub readonly statements: List<Statement>,
  pub readonly links: List<List<Link>>,
  pub readonly verdicts: List<Verdict>,
  pub readonly mentions: List<List<Mention>>,
  pub readonly withdrawals: List<Withdrawal>,  // By file and line.
  pub readonly marks: ProofOnly<List<Mark>>,
}
  // Each mark is in the statement of its name, and the statements hold nothing else.
  claim are_filed(@marks, @statements) and Size.of(@marks.size) is not none
  // Two marks share a statement exactly when they're repeats.
  claim joins_just_repeats(@marks, @statements)
  // No statement faces the same words twice, however they're spelled, so an answer to them can't be
  // got round.
  claim faces_words_once(@marks, @statements)
  // No proposal is hidden behind another.
  claim keeps_proposals_apart(@marks, @statements)
  // No link is lost, made up or turned around.
  claim links_are_known(@marks) and are_declared(@marks, @statements, @links)
  // The verdicts follow the rule, and none rests on itself.
  claim @links.size == @statements.size and verdicts.follows_rule(@links, @verdicts)
  claim any history: History { verdicts.is_grounded(@links, @verdicts, history.steps) }
  // The statements that are withdrawn are those that a withdrawal names.
  claim withdraw_known_names(@marks, @withdrawals)
    and are_mentions(@statements, @withdrawals, @mentions)
  claim every n, verdict in @verdicts {
    (verdict == :withdrawn) == any each in @withdrawals { withdraws(@statements, each, n) }
  }
  // Each was withdrawn by all who put it, and by nobody else.
  claim every n in 0..@statements.size { is_agreed(@statements, @withdrawals, n) }

// The first statement that has a mark of this name. It's -1 if there's none.
pub spec fn number_of(statements: [Statement], name: Name) -> Int {
  opaque

  statements.find_where(statement => statement.marks.any(mark => mark.name == name)) else -1
}

pub spec fn Debate.verdict_on(self, name: Name) -> Verdict? {
  @verdicts.get(number_of(@statements, name))
}

pub spec fn are_filed(marks: [Mark], statements: [Statement]) -> Bool {
  (every mark in marks {
    n = number_of(statements, mark.name)
    0 <= n < statements.size and statements[n].marks.has(mark)
  })
    and every n, statement in statements {
      every mark in statement.marks { marks.has(mark) and number_of(statements, mark.name) == n }
    }
}

pub spec fn joins_just_repeats(marks: [Mark], statements: [Statement]) -> Bool {
  every a in marks {
    every b in marks {
      (number_of(statements, a.name) == number_of(statements, b.name)) == are_repeats(marks, a, b)
    }
  }
}

// The mark says that statement n has this link.
pub spec fn declares(mark: Mark, statements: [Statement], n: Int, link: Link) -> Bool {
  own = number_of(statements, mark.name)
  match link.role {
    :premise => own == n
      and any name in mark.premises { number_of(statements, name) == link.source }
    :objection => own == link.source
      and any name in mark.targets { number_of(statements, name) == n }
  }
}

pub spec fn are_declared(marks: [Mark], statements: [Statement], links: [List<Link>]) -> Bool {
  every n in 0..links.size {
    every link: Link {
      links[n].has(link) == any mark in marks { declares(mark, statements, n, link) }
    }
  }
}

// A name is only marked again for a repeat.
pub spec fn names_are_clear(marks: [Mark]) -> Bool {
  every a in marks {
    every b in marks {
      if a.name == b.name { are_repeats(marks, a, b) }
    }
  }
}

pub spec fn are_synonyms(marks: [Mark], x: Name, y: Name) -> Bool {
  any a in marks {
    any b in marks { a.name == x and b.name == y and are_repeats(marks, a, b) }
  }
}

pub spec fn can_be_joined(marks: [Mark]) -> Bool {
  links_are_known(marks)
    and names_are_clear(marks)
    and has_no_near_repeats(marks)
    and merges_no_proposals(marks)
}

pub spec fn is_in_papers(mark: Mark, papers: [Paper]) -> Bool {
  any each in papers { each.marks.has(mark) }
}

pub data Refused { mistakes: List<Mistake> }

pub fn join(papers: [Paper]) -> Debate {
  // No verdict comes from papers with a mark that couldn't be read.
  claim if succeeds {
    every each in papers { each.mistakes.is_empty() }
  }

  // The debate has all the papers' marks, and no others.
  claim if succeeds {
    every mark: Mark { result.marks.has(mark) == is_in_papers(mark, papers) }
  }

  claim if succeeds {
    every each: Withdrawal {
      result.withdrawals.has(each) == is_withdrawal_in(each, papers)
    }
  }

  // Papers that can be read are refused just for a name that's unknown or means two things, for a
  // near repeat, for two proposals that would become one, for a withdrawal that isn't allowed, or
  // for a quotation of something that isn't there.
  claim if every each in papers { each.mistakes.is_empty() } {
    if sorted_marks(papers) returns marks and sorted_withdrawals(papers) returns withdrawals {
      succeeds
        == (can_be_joined(marks)
          and are_allowed(marks, withdrawals)
          and join_marks(marks, withdrawals) returns made
          and quote_truly(made, papers))
    }
  }

  // No objection is lost in a quotation.
  claim if succeeds { quote_truly(result, papers) }

  // Nothing else about the papers counts, so no quotation does.
  claim if succeeds {
    identical(result, join_marks(sorted_marks(papers), sorted_withdrawals(papers)))
  }

  // These come first, since a mark that wasn't read would make its name look unknown too.
  refuse_any(papers.flat_map(each => each.mistakes))
  joined = join_marks(sorted_marks(papers), sorted_withdrawals(papers))
  refuse_any(misquotations(joined, papers))
  joined
}

pub fn sorted_marks(papers: [Paper]) -> List<Mark> {
  claim every mark: Mark { result.has(mark) == is_in_papers(mark, papers) }
  claim result.strictly_sorted((a, b) => precedes(a, b))

  var marks = papers.flat_map(each => each.marks)
  marks.sort_by(mark => mark.sort_key())
  prove every b in 0..marks.size {
    every a in 0..b { not (marks[b].sort_key() < marks[a].sort_key()) }
  }

  proof only_copies_tie(marks)
  marks.dedup()
  marks
}

pub spec fn precedes(a: Mark, b: Mark) -> Bool {
  opaque

  a.sort_key() < b.sort_key()
}

fn join_marks(marks: [Mark], withdrawals: [Withdrawal]) -> Debate {
  claim succeeds == (can_be_joined(marks) and are_allowed(marks, withdrawals))
  claim if succeeds { result.marks == marks and result.withdrawals == withdrawals }

  positions = first_positions(marks)
  refuse_any(unknown_names(marks, positions) + unknown_withdrawn(withdrawals, positions))

  labels = grouping.label(marks, positions)
  refuse_any(name_clashes(marks, positions, labels))

  (statements, numbers) = make_statements(marks, labels)
  proof numbers_go_by_name(marks, statements, numbers)
  proof synonyms_share_a_number(marks, statements)
  proof agreed_is_allowed(marks, statements, withdrawals)
  mentions = find_mentions(withdrawals, positions, statements, numbers)
  refuse_any(
    near_repeats(marks, positions, labels)
      + merged_proposals(marks, labels)
      + forbidden_withdrawals(statements, withdrawals, mentions)
  )

  links = make_links(marks, positions, statements, numbers)
  is_withdrawn = mentions.map(own => own.size > 0)
  proof mentioned_are_withdrawn(statements, withdrawals, mentions)
  Debate {
    statements,
    verdicts: verdicts.judge(links, is_withdrawn),
    links,
    mentions,
    withdrawals,
    marks: proof_only(marks),
  }
}

fn first_positions(marks: [Mark]) -> Map<Name, Size> {
  claim grouping.is_index(marks, result)

  var positions = Map<Name, Size>()
  for at, mark in marks { _ = positions.get_or_insert(mark.name, at) }
  positions
}

fn refuse_any(take mistakes: List<Mistake>) {
  claim succeeds == (old mistakes).is_empty()

  if mistakes.is_empty() { return }
  mistakes.sort()
  mistakes.dedup()
  fail Refused { mistakes }
}

fn mistake_in(mark: Mark, message: Str) -> Mistake {
  Mistake { file: mark.file, line: mark.line, message }
}

fn unknown_names(marks: [Mark], positions: Map<Name, Size>) -> List<Mistake> {
  proved require grouping.is_index(marks, positions)
  claim result.is_empty() == links_are_known(marks)

  var mistakes = List<Mistake>()
  for at, mark in marks {
    invariant mistakes.is_empty() == every earlier in marks[..at] {
      grouping.are_marked(marks, earlier.premises) and grouping.are_marked(marks, earlier.targets)
    }

    unknown = (mark.premises + mark.targets).filter(name => not positions.has(name))
    mistakes.append(unknown.map(name => mistake_in(mark, "{mark.name} {refers_to_unknown(name)}")))
  }

  mistakes
}

fn refers_to_unknown(name: Name) -> Text { "refers to \"{name}\", which no paper marks" }

// A name may be used again only for a repeat.
fn name_clashes(marks: [Mark], positions: Map<Name, Size>, labels: [Size]) -> List<Mistake> {
  proved require grouping.is_index(marks, positions), labels.size == marks.size
  claim result.is_empty() == goes_by_name(marks, labels)

  var mistakes = List<Mistake>()
  for at, mark in marks {
    invariant mistakes.is_empty() == every earlier in 0..at {
      positions.get(marks[earlier].name) is some(named) and labels[earlier] == labels[named]
    }

    first = positions[mark.name]
    if labels[at] == labels[first] { continue }

    place = marks[first].place()
    mistakes.push(
      mistake_in(mark, "{mark.name} is also marked at {place}, with other words or links")
    )
  }

  mistakes
}

// Makes one statement for each label, and returns each mark's statement too.
fn make_statements(marks: [Mark], labels: [Size]) -> (List<Statement>, List<Size>) {
  proved require labels.size == marks.size
  claim are_numbered(marks, result.0, result.1)
  claim every a in 0..marks.size {
    every b in 0..marks.size { (result.1[a] == result.1[b]) == (labels[a] == labels[b]) }
  }

  var statements = List<Statement>(), numbers = List<Size>(), by_label = Map<Size, Size>()
  spec var label_of = List<Size>()
  for at, mark in marks {
    invariant are_numbered(marks[..at], statements, numbers), label_of.size == statements.size
    invariant every earlier in 0..at { by_label.get(labels[earlier]) == numbers[earlier] }
    invariant every label, n in by_label { n < statements.size and label_of[n] == label }

    number = by_label.get_or_insert(labels[at], statements.size)
    if number == statements.size {
      statements.push(Statement { marks: [mark] })
      spec label_of = label_of + [labels[at]]
    } else {
      statements[number].add(mark)
    }

    numbers.push(number)
  }

  (statements, numbers)
}

// Turns "against" around into links of the target.
fn make_links(
  marks: [Mark],
  positions: Map<Name, Size>,
  statements: [Statement],
  numbers: [Size],
) -> List<List<Link>> {
  proved require grouping.is_index(marks, positions), numbers.size == marks.size
  proved require every at, mark in marks { numbers[at] == number_of(statements, mark.name) }
  claim result.size == statements.size and are_declared(marks, statements, result)

  var found = List.filled(statements.size, List<Link>())
  for at, mark in marks {
    invariant found.size == statements.size and are_declared(marks[..at], statements, found)

    premises = mark.premises.map(name => numbers[positions[name]])
    targets = mark.targets.map(name => numbers[positions[name]])
    add_links(edit found, numbers[at], premises, targets)
  }

  found.map(own => in_order(own))
}

fn add_links(edit found: List<List<Link>>, number: Size, premises: [Size], targets: [Size]) {
  claim found.size == old found.size and every n in 0..found.size {
    every link: Link {
      found[n].has(link)
        == ((old found)[n].has(link) or match link.role {
          :premise => n == number and premises.has(link.source)
          :objection => link.source == number and targets.has(Size(n))
        })
    }
  }

  for source in premises { found[number].push(Link { role: :premise, source }) }
  for target in targets {
    found[target].push(Link { role: :objection, source: number })
  }
}

fn in_order(links: [Link]) -> List<Link> {
  claim every link: Link { result.has(link) == links.has(link) }

  var sorted = links.sorted_by(link => (Int(link.role), link.source))
  sorted.dedup()
  sorted
}
