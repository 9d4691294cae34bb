// The lemmas behind the guarantees.
part of guarantees

spec fn withdraw_alike(in_a: [Verdict], in_b: [Verdict], place: [Size]) -> Bool {
  every n, other in place {
    (in_a.get(n) == :withdrawn) == (in_b.get(other) == :withdrawn)
  }
}

proof fn rulings_agree(
  a: [List<Link>],
  b: [List<Link>],
  place: [Size],
  in_a: [Verdict],
  in_b: [Verdict],
) {
  require is_same_debate(a, b, place), follows_rule(a, in_a), follows_rule(b, in_b)
  require withdraw_alike(in_a, in_b, place)
  require any history: History { is_grounded(a, in_a, history.steps) }
  require any history: History { is_grounded(b, in_b, history.steps) }
  claim every n in 0..a.size { in_a[n] == in_b[place[n]] }

  prove every history: History {
    if is_grounded(a, in_a, history.steps) {
      every n in 0..a.size { in_a[n] == :in_dispute or in_a[n] == in_b[place[n]] }
    }
  } by {
    prove every n in 0..a.size { in_a[n] == :in_dispute or in_a[n] == in_b[place[n]] } by {
      carries_forward(a, b, place, in_a, in_b, history.steps, n)
    }
  }

  prove every history: History {
    if is_grounded(b, in_b, history.steps) {
      every n in 0..a.size { in_b[place[n]] == :in_dispute or in_a[n] == in_b[place[n]] }
    }
  } by {
    prove every n in 0..a.size { in_b[place[n]] == :in_dispute or in_a[n] == in_b[place[n]] } by {
      carries_back(a, b, place, in_a, in_b, history.steps, n)
    }
  }
}

// Whatever is settled in `a` is settled the same way in `b`, by induction on its step.
proof fn carries_forward(
  a: [List<Link>],
  b: [List<Link>],
  place: [Size],
  in_a: [Verdict],
  in_b: [Verdict],
  steps: [Int],
  n: Int,
) {
  require is_same_debate(a, b, place),
    is_grounded(a, in_a, steps),
    follows_rule(b, in_b),
    withdraw_alike(in_a, in_b, place),
    0 <= n < a.size
  claim in_a[n] == :in_dispute or in_a[n] == in_b[place[n]]
  decreases steps[n]

  prove every link in a[n] {
    if steps[link.source] < steps[n] {
      in_a[link.source] == :in_dispute or in_a[link.source] == in_b[place[link.source]]
    }
  } by {
    carries_forward(a, b, place, in_a, in_b, steps, link.source)
  }
}

proof fn carries_back(
  a: [List<Link>],
  b: [List<Link>],
  place: [Size],
  in_a: [Verdict],
  in_b: [Verdict],
  steps: [Int],
  n: Int,
) {
  require is_same_debate(a, b, place),
    follows_rule(a, in_a),
    is_grounded(b, in_b, steps),
    withdraw_alike(in_a, in_b, place),
    0 <= n < a.size
  claim in_b[place[n]] == :in_dispute or in_a[n] == in_b[place[n]]
  decreases steps[place[n]]

  prove every link in a[n] {
    if steps[place[link.source]] < steps[place[n]] {
      in_b[place[link.source]] == :in_dispute or in_a[link.source] == in_b[place[link.source]]
    }
  } by {
    carries_back(a, b, place, in_a, in_b, steps, link.source)
  }
}

proof fn repeat_is_merged(joined: Debate, a: Mark, b: Mark) {
  require joined.marks.has(a), joined.marks.has(b), say_the_same(joined, a, b)
  claim is_one_statement(joined, a.name, b.name)

  prove every groups: Grouping {
    if joins_all_matches(joined.marks, groups) { groups.joins(a, b) }
  } by {
    prove marks_match(joined.marks, groups, a, b)
  }
}

spec fn links_to_known(marks: [Mark], mark: Mark) -> Bool {
  are_marked(marks, mark.premises) and are_marked(marks, mark.targets)
}

proof fn repeats_link_to_known(before: Debate, marks: [Mark]) {
  require every mark in marks {
    any original in before.marks { say_the_same(before, original, mark) }
  }

  claim every mark in marks { links_to_known(before.marks, mark) }
}

// If a grouping only joins marks of one statement, what matches in it says the same in the debate.
proof fn matches_say_the_same(
  joined: Debate,
  known: [Mark],
  marks: [Mark],
  groups: Grouping,
  a: Mark,
  b: Mark,
) {
  require every mark in known { marks.has(mark) }
  require every c in known {
    every d in known {
      if groups.joins(c, d) { is_one_statement(joined, c.name, d.name) }
    }
  }

  require links_to_known(known, a), links_to_known(known, b), marks_match(marks, groups, a, b)
  claim say_the_same(joined, a, b)
}

proof fn same_through(joined: Debate, a: Mark, b: Mark, c: Mark) {
  require say_the_same(joined, a, b)
  claim say_the_same(joined, b, a)
  claim say_the_same(joined, c, a) == say_the_same(joined, c, b)
}

// The position of the first mark that this one repeats.
spec fn first_repeated(before: Debate, mark: Mark) -> Size {
  opaque

  Size.of(before.marks.find_where(each => say_the_same(before, each, mark)) else 0) else Size(0)
}

proof fn repeat_the_same(before: Debate, a: Mark, b: Mark) {
  require any original in before.marks { say_the_same(before, original, a) }
  require any original in before.marks { say_the_same(before, original, b) }
  claim (first_repeated(before, a) == first_repeated(before, b)) == say_the_same(before, a, b)

  if before.marks.find_where(each => say_the_same(before, each, a)) is some(i)
      and before.marks.find_where(each => say_the_same(before, each, b)) is some(j) {
    if say_the_same(before, a, b) {
      same_through(before, a, b, before.marks[i])
      same_through(before, a, b, before.marks[j])
    } else {
      same_through(before, before.marks[i], a, a)
      same_through(before, before.marks[j], b, a)
    }
  }
}

// Grouping the marks by what they repeat joins all that match, so no others are merged.
proof fn merged_only_if_same(before: Debate, marks: [Mark], a: Mark, b: Mark) {
  require only_adds_repeats(before, marks), marks.has(a), marks.has(b)
  require are_repeats(marks, a, b)
  claim say_the_same(before, a, b)

  groups = grouping.grouped_by(marks, mark => first_repeated(before, mark))
  prove every c in marks {
    every d in marks { groups.joins(c, d) == say_the_same(before, c, d) }
  } by {
    repeat_the_same(before, c, d)
  }

  prove every c in before.marks {
    every d in before.marks {
      if groups.joins(c, d) { is_one_statement(before, c.name, d.name) }
    }
  } by {
    repeat_is_merged(before, c, d)
  }

  repeats_link_to_known(before, marks)
  prove every c in marks {
    every d in marks {
      if marks_match(marks, groups, c, d) { groups.joins(c, d) }
    }
  } by {
    matches_say_the_same(before, before.marks, marks, groups, c, d)
  }
}

// More marks never split a statement.
proof fn stay_merged(before: Debate, after: Debate, a: Mark, b: Mark) {
  require every mark in before.marks { after.marks.has(mark) }
  require before.marks.has(a), before.marks.has(b), is_one_statement(before, a.name, b.name)
  claim is_one_statement(after, a.name, b.name)

  groups = grouping.grouped_by(before.marks, mark => place_of(after, mark))
  prove every c in before.marks {
    every d in before.marks {
      groups.joins(c, d) == is_one_statement(after, c.name, d.name)
    }
  }

  prove every c in before.marks {
    every d in before.marks {
      if marks_match(before.marks, groups, c, d) { groups.joins(c, d) }
    }
  } by {
    matches_say_the_same(after, before.marks, before.marks, groups, c, d)
    repeat_is_merged(after, c, d)
  }
}

spec fn place_of(joined: Debate, mark: Mark) -> Size {
  Size.of(number_of(joined.statements, mark.name)) else Size(0)
}

spec fn have_same_statements(before: Debate, after: Debate) -> Bool {
  every a in before.marks {
    after.marks.has(a) and every b in before.marks {
      is_one_statement(before, a.name, b.name) == is_one_statement(after, a.name, b.name)
    }
  }
}

proof fn same_statements(before: Debate, after: Debate) {
  require every mark in before.marks { after.marks.has(mark) }
  claim have_same_statements(before, after)

  prove every a in before.marks {
    every b in before.marks {
      is_one_statement(before, a.name, b.name) == is_one_statement(after, a.name, b.name)
    }
  } by {
    if is_one_statement(before, a.name, b.name) { stay_merged(before, after, a, b) }
    if is_one_statement(after, a.name, b.name) { stay_apart(before, after, a, b) }
  }
}

spec fn adds_no_statement(before: Debate, after: Debate) -> Bool {
  (every mark in before.marks { after.marks.has(mark) }) and every mark in after.marks {
    any original in before.marks { is_one_statement(after, original.name, mark.name) }
  }
}

proof fn same_verdicts(before: Debate, after: Debate) {
  require adds_no_statement(before, after), after.withdrawals == before.withdrawals
  claim every mark in before.marks { after.verdict_on(mark.name) == before.verdict_on(mark.name) }

  same_statements(before, after)
  place = places_in(before, after)
  same_links(before, after, place)
  same_are_withdrawn(before, after, place)
  rulings_agree(before.links, after.links, place, before.verdicts, after.verdicts)
}

spec fn are_placed(before: Debate, after: Debate, place: [Size]) -> Bool {
  place.size == before.statements.size and every mark in before.marks {
    place.get(number_of(before.statements, mark.name)) is some(n)
      and n == number_of(after.statements, mark.name)
  }
}

spec fn places_in(before: Debate, after: Debate) -> [Size] {
  claim if have_same_statements(before, after) { are_placed(before, after, result) }

  before.statements.map(statement => place_of(after, statement.marks[0]))
}

proof fn same_links(before: Debate, after: Debate, place: [Size]) {
  require adds_no_statement(before, after),
    have_same_statements(before, after),
    are_placed(before, after, place)
  claim is_same_debate(before.links, after.links, place)

  links_are_closed(before)
  links_are_closed(after)  // `is_same_debate` asks this of both.
  prove every n in 0..place.size { place[n] < after.links.size }

  prove every n in 0..place.size {
    every link in before.links[n] {
      any other in after.links[place[n]] { corresponds(link, other, place) }
    }
  } by {
    link_is_kept(before, after, place, n, link)
  }

  prove every n in 0..place.size {
    every other in after.links[place[n]] {
      any link in before.links[n] { corresponds(link, other, place) }
    }
  } by {
    link_is_old(before, after, place, n, other)
  }
}

proof fn same_are_withdrawn(before: Debate, after: Debate, place: [Size]) {
  require have_same_statements(before, after), are_placed(before, after, place)
  require after.withdrawals == before.withdrawals
  claim withdraw_alike(before.verdicts, after.verdicts, place)

  prove every n in 0..place.size {
    place[n] < after.verdicts.size and every each in before.withdrawals {
      debate.withdraws(before.statements, each, n)
        == debate.withdraws(after.statements, each, place[n])
    }
  } by {
    prove before.marks.has(before.statements[n].marks[0])
  }
}

proof fn links_are_closed(joined: Debate) { claim is_closed(joined.links) }

proof fn link_is_kept(before: Debate, after: Debate, place: [Size], n: Int, link: Link) {
  require every mark in before.marks { after.marks.has(mark) }
  require are_placed(before, after, place), 0 <= n < place.size, place[n] < after.links.size
  require before.links[n].has(link), link.source < place.size
  claim after.links[place[n]].has(Link { role: link.role, source: place[link.source] })

  prove every mark in before.marks {
    if debate.declares(mark, before.statements, n, link) {
      debate.declares(mark, after.statements, place[n], Link {
        role: link.role,
        source: place[link.source],
      })
    }
  }
}

proof fn link_is_old(before: Debate, after: Debate, place: [Size], n: Int, other: Link) {
  require adds_no_statement(before, after),
    have_same_statements(before, after),
    are_placed(before, after, place)
  require 0 <= n < place.size, place[n] < after.links.size, after.links[place[n]].has(other)
  claim any link in before.links[n] { corresponds(link, other, place) }

  prove before.marks.has(before.statements[n].marks[0])
  prove every each in before.marks {
    if number_of(after.statements, each.name) == place[n] {
      number_of(before.statements, each.name) == n
    }
  }

  if after.marks.first_where(each => debate.declares(each, after.statements, place[n], other))
      is some(mark) {
    if before.marks.first_where(each => is_one_statement(after, each.name, mark.name))
        is some(original) {
      merged_marks_say_the_same(after, original, mark)
      prove debate.declares(original, after.statements, place[n], other)
      has_its_links(before, original)
    }
  }
}

proof fn still_the_same(before: Debate, after: Debate, xs: [Name], ys: [Name]) {
  require have_same_statements(before, after), name_the_same(before, xs, ys)
  require are_marked(before.marks, xs), are_marked(before.marks, ys)
  claim name_the_same(after, xs, ys)
}

spec fn has_link(joined: Debate, name: Name, role: verdicts.Role, source: Name) -> Bool {
  joined.links.get(number_of(joined.statements, name)) is some(own)
    and Size.of(number_of(joined.statements, source)) is some(number)
    and own.has(Link { role, source: number })
}

proof fn has_its_links(joined: Debate, mark: Mark) {
  require joined.marks.has(mark)
  claim every name in mark.premises { has_link(joined, mark.name, :premise, name) }
  claim every name in mark.targets { has_link(joined, name, :objection, mark.name) }
}

proof fn names_stay_clear(before: Debate, marks: [Mark]) {
  require every mark in before.marks { marks.has(mark) }
  require every mark in marks { is_plainly_named(mark, before, marks) }
  claim debate.names_are_clear(marks)

  prove every groups: Grouping {
    if joins_all_matches(marks, groups) {
      every a in marks {
        every b in marks {
          if a.name == b.name { groups.joins(a, b) }
        }
      }
    }
  } by {
    prove every a in marks {
      every b in marks {
        if is_copy(a, b) { marks_match(marks, groups, a, b) }
      }
    }

    prove keeps_names(before.marks, marks, groups)
    still_joins_all_matches(before.marks, marks, groups)
  }
}

// Each name of `known` means no more in `marks`, since a mark that reuses it joins one that had it.
spec fn keeps_names(known: [Mark], marks: [Mark], groups: Grouping) -> Bool {
  every a in known {
    every b in marks {
      if a.name == b.name {
        any c in known { c.name == b.name and groups.joins(c, b) }
      }
    }
  }
}

proof fn still_joins_all_matches(known: [Mark], marks: [Mark], groups: Grouping) {
  require every mark in known { marks.has(mark) }
  require grouping.links_are_known(known), joins_all_matches(marks, groups)
  require keeps_names(known, marks, groups)
  claim joins_all_matches(known, groups)

  prove every a in known {
    every b in known {
      if marks_match(known, groups, a, b) { marks_match(marks, groups, a, b) }
    }
  } by {
    // A match is of their premises.
    lists_still_match(known, marks, groups, a.premises, b.premises)

    // The same goes for what they're against.
    lists_still_match(known, marks, groups, a.targets, b.targets)
  }
}

proof fn same_is_still_merged(before: Debate, marks: [Mark], a: Mark, b: Mark) {
  require every mark in before.marks { marks.has(mark) }
  require debate.names_are_clear(marks), marks.has(a), marks.has(b)
  require links_to_known(before.marks, a),
    links_to_known(before.marks, b),
    say_the_same(before, a, b)
  claim are_repeats(marks, a, b)

  prove every groups: Grouping {
    if joins_all_matches(marks, groups) { groups.joins(a, b) }
  } by {
    prove every c in marks {
      every d in marks {
        if c.name == d.name { groups.joins(c, d) }
      }
    }

    still_joins_all_matches(before.marks, marks, groups)
    prove every c in before.marks {
      every d in before.marks {
        if is_one_statement(before, c.name, d.name) { names_match(marks, groups, c.name, d.name) }
      }
    }

    prove marks_match(marks, groups, a, b)
  }
}

spec fn repeat_as_before(before: Debate, marks: [Mark]) -> Bool {
  every a in marks {
    every b in marks { are_repeats(marks, a, b) == say_the_same(before, a, b) }
  }
}

proof fn repeats_are_as_before(before: Debate, marks: [Mark]) {
  require only_adds_repeats(before, marks), debate.names_are_clear(marks)
  claim repeat_as_before(before, marks)

  repeats_link_to_known(before, marks)
  prove every a in marks {
    every b in marks { are_repeats(marks, a, b) == say_the_same(before, a, b) }
  } by {
    if are_repeats(marks, a, b) { merged_only_if_same(before, marks, a, b) }
    if say_the_same(before, a, b) { same_is_still_merged(before, marks, a, b) }
  }
}

proof fn takes_back_as_before(
  before: Debate,
  marks: [Mark],
  withdrawal: Withdrawal,
  original: Mark,
  mark: Mark,
) {
  require every each in before.marks { marks.has(each) }
  require debate.names_are_clear(marks), repeat_as_before(before, marks)
  require are_marked(before.marks, withdrawal.names)
  require before.marks.has(original), marks.has(mark), say_the_same(before, original, mark)
  claim debate.takes_back(marks, withdrawal, mark) == is_named_in(before, withdrawal, original.name)

  prove every each in before.marks {
    debate.are_synonyms(marks, each.name, mark.name)
      == is_one_statement(before, each.name, original.name)
  } by {
    prove debate.are_synonyms(marks, each.name, mark.name) == are_repeats(marks, each, mark)
    same_through(before, original, mark, each)
    merged_marks_say_the_same(before, each, original)
  }
}

proof fn repeat_is_allowed(before: Debate, marks: [Mark], original: Mark, mark: Mark) {
  require every each in before.marks { marks.has(each) }
  require debate.names_are_clear(marks), repeat_as_before(before, marks)
  require before.marks.has(original), marks.has(mark), say_the_same(before, original, mark)
  claim debate.is_allowed(marks, before.withdrawals, mark)
    == (before.verdict_on(original.name) != :withdrawn
      or has_withdrawn(before, mark, original.name))

  n = number_of(before.statements, original.name)
  prove debate.is_agreed(before.statements, before.withdrawals, n)
  prove every each in before.withdrawals {
    debate.takes_back(marks, each, mark) == is_named_in(before, each, original.name)
  } by {
    takes_back_as_before(before, marks, each, original, mark)
  }

  prove every own in before.statements[n].marks {
    marks.has(own) and are_repeats(marks, own, mark)
  } by {
    merged_marks_say_the_same(before, own, original)
    same_through(before, original, mark, own)
  }
}

// If two repeats were near repeats of each other, their originals would have been too.
proof fn repeats_are_never_near(before: Debate, marks: [Mark]) {
  require only_adds_repeats(before, marks), debate.names_are_clear(marks)
  require repeat_as_before(before, marks)
  claim debate.has_no_near_repeats(marks)

  repeats_link_to_known(before, marks)
  prove every a in before.marks {
    every b in before.marks {
      if debate.are_synonyms(marks, a.name, b.name) { is_one_statement(before, a.name, b.name) }
    }
  } by {
    prove are_repeats(marks, a, b)
    repeat_is_merged(before, a, b)
  }

  prove every a in marks {
    every b in marks {
      if letters_of(a.words) == letters_of(b.words) and debate.are_against_the_same(marks, a, b) {
        say_the_same(before, a, b)
      }
    }
  } by {
    same_through_originals(before, a, b)
  }
}

proof fn same_through_originals(before: Debate, a: Mark, b: Mark) {
  require any original in before.marks { say_the_same(before, original, a) }
  require any original in before.marks { say_the_same(before, original, b) }
  require letters_of(a.words) == letters_of(b.words), debate.share_a_target(before.statements, a, b)
  claim say_the_same(before, a, b)

  if before.marks.first_where(each => say_the_same(before, each, a)) is some(c)
      and before.marks.first_where(each => say_the_same(before, each, b)) is some(d) {
    prove debate.share_a_target(before.statements, c, d)
    merged_marks_say_the_same(before, c, d)
    prove letters_of(c.words) == letters_of(d.words)
    prove is_one_statement(before, c.name, d.name)
    same_through(before, d, b, c)
    same_through(before, c, a, b)
    same_through(before, c, b, b)
    same_through(before, b, a, a)
  }
}

proof fn lists_still_match(known: [Mark], marks: [Mark], groups: Grouping, xs: [Name], ys: [Name]) {
  require every a in known {
    every b in known {
      if names_match(known, groups, a.name, b.name) { names_match(marks, groups, a.name, b.name) }
    }
  }

  require are_marked(known, xs), are_marked(known, ys), lists_match(known, groups, xs, ys)
  claim lists_match(marks, groups, xs, ys)
}

spec fn links_of(joined: Debate, mark: Mark) -> [Link] {
  joined.links.get(number_of(joined.statements, mark.name)) else []
}

spec fn is_link_of(joined: Debate, mark: Mark, link: Link) -> Bool {
  match link.role {
    :premise => any name in mark.premises { number_of(joined.statements, name) == link.source }
    :objection => any other in joined.marks {
      objects_to(joined, other, mark) and number_of(joined.statements, other.name) == link.source
    }
  }
}

proof fn has_just_its_links(joined: Debate, mark: Mark) {
  require joined.marks.has(mark)
  claim every name in mark.premises { has_link(joined, mark.name, :premise, name) }
  claim every other in joined.marks {
    if objects_to(joined, other, mark) { has_link(joined, mark.name, :objection, other.name) }
  } by {
    has_its_links(joined, other)
  }

  claim every link in links_of(joined, mark) { is_link_of(joined, mark, link) } by {
    n = number_of(joined.statements, mark.name)
    if joined.marks.first_where(each => debate.declares(each, joined.statements, n, link))
        is some(twin) {
      merged_marks_say_the_same(joined, twin, mark)
    }
  }

  has_its_links(joined, mark)
}

spec fn objection_by(source: Size) -> Link { Link { role: :objection, source } }

proof fn only_rival_defeats(joined: Debate, mark: Mark, rival: Mark) {
  require joined.marks.has(mark), joined.marks.has(rival), objects_to(joined, rival, mark)
  require not is_answered_from_outside(joined, mark, rival)
  claim has_link(joined, mark.name, :objection, rival.name)
  claim every link in links_of(joined, mark) {
    if defeats(link, joined.verdicts) { link == objection_by(place_of(joined, rival)) }
  }

  has_just_its_links(joined, mark)
}

proof fn same_marks(a: [Paper], b: [Paper]) {
  require every each in a { b.has(each) }
  require every each in b { a.has(each) }
  claim if debate.sorted_marks(a) returns in_a and debate.sorted_marks(b) returns in_b {
    identical(in_a, in_b)
  }

  if debate.sorted_marks(a) returns in_a and debate.sorted_marks(b) returns in_b {
    same_members_sorted(in_a, in_b, (x, y) => x.precedes(y))
  }
}

proof fn same_withdrawals(a: [Paper], b: [Paper]) {
  require every each in a { b.has(each) }
  require every each in b { a.has(each) }
  claim if debate.sorted_withdrawals(a) returns in_a and debate.sorted_withdrawals(b) returns in_b {
    identical(in_a, in_b)
  }

  if debate.sorted_withdrawals(a) returns in_a and debate.sorted_withdrawals(b) returns in_b {
    same_members_sorted(in_a, in_b, (x, y) => x.precedes(y))
  }
}

proof fn same_listing(a: [Paper], b: [Paper]) {
  require every each in a { b.has(each) }
  require every each in b { a.has(each) }
  claim if report.list_papers(a) returns in_a and report.list_papers(b) returns in_b {
    identical(in_a, in_b)
  }

  if report.list_papers(a) returns in_a and report.list_papers(b) returns in_b {
    same_members_sorted(in_a, in_b, (x, y) => x < y)
  }
}

proof fn same_own_marks(a: [Paper], b: [Paper]) {
  require differ_in_quotations(a, b)
  claim if debate.sorted_marks(a) returns in_a and debate.sorted_marks(b) returns in_b {
    identical(in_a, in_b)
  }

  claim if debate.sorted_withdrawals(a) returns in_a and debate.sorted_withdrawals(b) returns in_b {
    identical(in_a, in_b)
  }

  if debate.sorted_marks(a) returns in_a and debate.sorted_marks(b) returns in_b {
    same_members_sorted(in_a, in_b, (x, y) => x.precedes(y))
  }

  if debate.sorted_withdrawals(a) returns in_a and debate.sorted_withdrawals(b) returns in_b {
    same_members_sorted(in_a, in_b, (x, y) => x.precedes(y))
  }
}

proof fn same_own_listing(a: [Paper], b: [Paper]) {
  require differ_in_quotations(a, b)
  claim if report.list_papers(a) returns in_a and report.list_papers(b) returns in_b {
    identical(in_a, in_b)
  }
}

proof fn original_is_withdrawn(joined: Debate, quoted: Withdrawal) {
  require debate.has_original_withdrawal(joined, quoted)
  claim every name in quoted.names { joined.verdict_on(name) == :withdrawn }
}
