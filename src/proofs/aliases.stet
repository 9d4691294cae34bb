// Why more marks never join two statements that were apart. A new mark may link to new names, so
// those names are traced to the old statements one at a time. Grouping the marks by what they're
// traced to then joins all that match, and still keeps the old statements apart.
part of guarantees

// Goes from a name to the number of an old statement.
spec data Aliases { numbers: SpecMap<Name, Size> }

spec fn Aliases.agree(self, xs: [Name], ys: [Name]) -> Bool {
  (every x in xs {
    any y in ys { @numbers.get(x) == @numbers.get(y) }
  })
    and (every y in ys {
      any x in xs { @numbers.get(x) == @numbers.get(y) }
    })
}

spec fn Aliases.match_up(self, a: Mark, b: Mark) -> Bool {
  words_match(a, b) and @agree(a.premises, b.premises) and @agree(a.targets, b.targets)
}

spec fn has_old_names(before: Debate, aliases: Aliases) -> Bool {
  every mark in before.marks { aliases.numbers.get(mark.name) == place_of(before, mark) }
}

// Each alias comes from a mark of that name, which matches one of the old statement's.
spec fn are_traced(before: Debate, marks: [Mark], aliases: Aliases) -> Bool {
  has_old_names(before, aliases) and every name: Name {
    if aliases.numbers.get(name) is some(n) {
      any mark in marks {
        mark.name == name and any original in before.marks {
          aliases.match_up(original, mark) and place_of(before, original) == n
        }
      }
    }
  }
}

spec fn can_be_traced(before: Debate, aliases: Aliases, mark: Mark) -> Bool {
  not aliases.numbers.has(mark.name)
    and any original in before.marks { aliases.match_up(original, mark) }
}

spec fn old_names(before: Debate, marks: [Mark]) -> Aliases {
  claim every mark in marks { result.numbers.get(mark.name) == place_of(before, mark) }
  claim every name: Name {
    if result.numbers.has(name) {
      any mark in marks { mark.name == name }
    }
  }

  last = marks.last() else return Aliases { numbers: SpecMap() }
  earlier = old_names(before, marks[..marks.size - 1])
  Aliases { numbers: earlier.numbers.with_entry(last.name, place_of(before, last)) }
}

proof fn stay_apart(before: Debate, after: Debate, a: Mark, b: Mark) {
  require every mark in before.marks { after.marks.has(mark) }
  require before.marks.has(a), before.marks.has(b), is_one_statement(after, a.name, b.name)
  claim is_one_statement(before, a.name, b.name)

  aliases = old_names(before, before.marks)
  prove every mark in before.marks { aliases.match_up(mark, mark) }
  trace_the_rest(before, after.marks, aliases, after.marks, a, b)
}

proof fn trace_the_rest(
  before: Debate,
  marks: [Mark],
  aliases: Aliases,
  rest: [Mark],
  a: Mark,
  b: Mark,
) {
  require grouping.links_are_known(marks), are_traced(before, marks, aliases)
  require every mark in marks { aliases.numbers.has(mark.name) or rest.has(mark) }
  require every mark in rest { marks.has(mark) }
  require before.marks.has(a),
    before.marks.has(b),
    marks.has(a),
    marks.has(b),
    are_repeats(marks, a, b)
  claim is_one_statement(before, a.name, b.name)
  decreases rest.size

  if rest.find_where(mark => can_be_traced(before, aliases, mark)) is some(at) {
    mark = rest[at]
    if before.marks.first_where(each => aliases.match_up(each, mark)) is some(original) {
      more = Aliases { numbers: aliases.numbers.with_entry(mark.name, place_of(before, original)) }
      one_more_alias(before, marks, aliases, more, original, mark)
      trace_the_rest(before, marks, more, rest[..at] + rest[at + 1..], a, b)
    }
  } else {
    all_traced(before, marks, aliases, a, b)
  }
}

proof fn one_more_alias(
  before: Debate,
  marks: [Mark],
  aliases: Aliases,
  more: Aliases,
  original: Mark,
  mark: Mark,
) {
  require are_traced(before, marks, aliases), before.marks.has(original), marks.has(mark)
  require aliases.match_up(original, mark), not aliases.numbers.has(mark.name)
  require more.numbers.get(mark.name) == place_of(before, original)
  require every name: Name {
    name == mark.name or more.numbers.get(name) == aliases.numbers.get(name)
  }

  claim are_traced(before, marks, more)

  prove every a in before.marks {
    every b in marks {
      if aliases.match_up(a, b) { more.match_up(a, b) }
    }
  } by {
    prove every name in a.premises { aliases.numbers.has(name) }
    prove every name in a.targets { aliases.numbers.has(name) }
  }
}

// The old statement that the mark matches, or else a number that none has.
spec fn traced_to(before: Debate, aliases: Aliases, mark: Mark) -> Size {
  opaque

  original = before.marks.first_where(each => aliases.match_up(each, mark))
    else return Size(before.statements.size)
  place_of(before, original)
}

proof fn match_through(aliases: Aliases, a: Mark, b: Mark, c: Mark) {
  require aliases.match_up(a, b)
  claim aliases.match_up(b, a)
  claim aliases.match_up(c, a) == aliases.match_up(c, b)
}

proof fn traced_to_original(before: Debate, aliases: Aliases, original: Mark, mark: Mark) {
  require has_old_names(before, aliases),
    before.marks.has(original),
    aliases.match_up(original, mark)
  claim traced_to(before, aliases, mark) == place_of(before, original)

  if before.marks.first_where(each => aliases.match_up(each, mark)) is some(first) {
    match_through(aliases, original, mark, first)
    prove every name: Name {
      if any each in before.marks { each.name == name } {
        aliases.numbers.get(name) is some(n) and n == number_of(before.statements, name)
      }
    }

    prove name_the_same(before, first.premises, original.premises)
    prove name_the_same(before, first.targets, original.targets)
    repeat_is_merged(before, first, original)
  }
}

proof fn traced_alike(before: Debate, aliases: Aliases, a: Mark, b: Mark) {
  require has_old_names(before, aliases), aliases.match_up(a, b)
  claim traced_to(before, aliases, a) == traced_to(before, aliases, b)

  prove every each in before.marks { aliases.match_up(each, a) == aliases.match_up(each, b) } by {
    match_through(aliases, a, b, each)
  }

  if before.marks.first_where(each => aliases.match_up(each, a)) is some(original) {
    traced_to_original(before, aliases, original, b)
  }
}

// Each name has a mark that's traced to where the name is.
proof fn name_is_traced(before: Debate, marks: [Mark], aliases: Aliases, mark: Mark) {
  require are_traced(before, marks, aliases),
    marks.has(mark),
    not can_be_traced(before, aliases, mark)
  claim if aliases.numbers.get(mark.name) is some(n) {
    n < before.statements.size and any other in marks {
      other.name == mark.name and traced_to(before, aliases, other) == n
    }
  } else {
    traced_to(before, aliases, mark) == before.statements.size
  }

  prove every original in before.marks {
    every other in marks {
      if aliases.match_up(original, other) {
        traced_to(before, aliases, other) == place_of(before, original)
      }
    }
  } by {
    traced_to_original(before, aliases, original, other)
  }
}

proof fn lists_agree(marks: [Mark], groups: Grouping, aliases: Aliases, xs: [Name], ys: [Name]) {
  require every c in marks {
    every d in marks {
      if names_match(marks, groups, c.name, d.name) {
        aliases.numbers.get(c.name) == aliases.numbers.get(d.name)
      }
    }
  }

  require are_marked(marks, xs), are_marked(marks, ys), lists_match(marks, groups, xs, ys)
  claim aliases.agree(xs, ys)
}

proof fn all_traced(before: Debate, marks: [Mark], aliases: Aliases, a: Mark, b: Mark) {
  require grouping.links_are_known(marks), are_traced(before, marks, aliases)
  require every mark in marks { not can_be_traced(before, aliases, mark) }
  require before.marks.has(a), before.marks.has(b), marks.has(a), marks.has(b)
  require are_repeats(marks, a, b)
  claim is_one_statement(before, a.name, b.name)

  groups = grouping.grouped_by(marks, mark => traced_to(before, aliases, mark))
  prove every c in marks {
    every d in marks {
      if names_match(marks, groups, c.name, d.name) {
        aliases.numbers.get(c.name) == aliases.numbers.get(d.name)
      }
    }
  } by {
    name_is_traced(before, marks, aliases, c)
    name_is_traced(before, marks, aliases, d)
  }

  prove every c in marks {
    every d in marks {
      if marks_match(marks, groups, c, d) { groups.joins(c, d) }
    }
  } by {
    lists_agree(marks, groups, aliases, c.premises, d.premises)

    // The same goes for what they're against.
    lists_agree(marks, groups, aliases, c.targets, d.targets)
    traced_alike(before, aliases, c, d)
  }

  prove joins_all_matches(marks, groups)
  traced_to_original(before, aliases, a, a)
  traced_to_original(before, aliases, b, b)
}
