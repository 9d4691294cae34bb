// Why labels for the entries are the right labels for the marks. Throughout, `places[at]` is the
// entry that stands for the name of `marks[at]`.
part of grouping

// Groups the marks by the value of `f`.
pub spec fn grouped_by(marks: [Mark], f: fn(Mark) -> Size) -> Grouping {
  claim every mark in marks { result.labels.get(mark) == f(mark) }

  last = marks.last() else return Grouping { labels: SpecMap() }
  Grouping { labels: grouped_by(marks[..marks.size - 1], f).labels.with_entry(last, f(last)) }
}

spec fn places_of(marks: [Mark], positions: Map<Name, Size>, entry_at: [Size]) -> [Size] {
  marks.map(mark => entry_at.get(positions.get(mark.name) else Size(0)) else Size(0))
}

// The invariant of `find_names`. `firsts` has the position of each mark's name.
spec fn are_found(firsts: [Size], done: Int, entry_at: [Size], shared: [List<Size>]) -> Bool {
  size = firsts.size
  entry_at.size == size
    and 0 <= done <= size
    and (every at in 0..size {
      firsts[at] < size
        and (entry_at[at] == at
          or (size <= entry_at[at] < size + shared.size
            and shared[entry_at[at] - size].size > 0
            and shared[entry_at[at] - size][0] == at))
    })
    and (every at in 0..done {
      firsts[at] == at
        or (entry_at[firsts[at]] >= size
          and any each in shared[entry_at[firsts[at]] - size] { each == at })
    })
    and (every n in 0..shared.size {
      every at in shared[n] { at < size and entry_at[firsts[at]] == size + n }
    })
}

spec fn tell_names_apart(marks: [Mark], places: [Size]) -> Bool {
  places.size == marks.size and every a in 0..marks.size {
    every b in 0..marks.size { (marks[a].name == marks[b].name) == (places[a] == places[b]) }
  }
}

spec fn are_places(marks: [Mark], places: [Size], shared: [List<Size>]) -> Bool {
  size = marks.size
  tell_names_apart(marks, places)
    and (every at, place in places {
      place == at
        or (size <= place < size + shared.size and any each in shared[place - size] { each == at })
    })
    and (every n in 0..shared.size {
      every at in shared[n] { at < size and places[at] == size + n }
    })
}

spec fn are_looked_up(
  names: [Name],
  positions: Map<Name, Size>,
  entry_at: [Size],
  links: [Size],
) -> Bool {
  links.size == names.size and every n in 0..names.size {
    positions.get(names[n]) is some(at) and entry_at.get(at) == links[n]
  }
}

spec fn leads_to(marks: [Mark], places: [Size], name: Name, link: Size) -> Bool {
  places.size == marks.size
    and any at in 0..marks.size { marks[at].name == name and places[at] == link }
}

spec fn all_lead_to(marks: [Mark], places: [Size], names: [Name], links: [Size]) -> Bool {
  links.size == names.size
    and every n in 0..names.size { leads_to(marks, places, names[n], links[n]) }
}

spec fn is_wording(mark: Mark, wording: repeats.Wording) -> Bool {
  match wording {
    :objection(words) => mark.targets.size > 0 and key_of(mark.words) == words
    :claim(name, words) =>
      mark.targets.size == 0 and name == mark.name and key_of(mark.words) == words
    :name => false
  }
}

spec fn is_entry(marks: [Mark], places: [Size], mark: Mark, entry: Entry) -> Bool {
  is_wording(mark, entry.wording)
    and all_lead_to(marks, places, mark.premises, entry.premises)
    and all_lead_to(marks, places, mark.targets, entry.targets)
}

// A name's entry is its only mark's, or else lists just its marks.
spec fn describes_names(marks: [Mark], entries: [Entry], places: [Size]) -> Bool {
  marks.size <= entries.size
    and tell_names_apart(marks, places)
    and (every at, place in places {
      place == at
        or (marks.size <= place < entries.size
          and any each in entries[place].premises { each == at })
    })
    and (every n in marks.size..entries.size {
      entries[n].wording is :name
        and every at in entries[n].premises { at < marks.size and places[at] == n }
    })
}

spec fn describes(marks: [Mark], entries: [Entry], places: [Size]) -> Bool {
  describes_names(marks, entries, places)
    and every at, mark in marks { is_entry(marks, places, mark, entries[at]) }
}

// The labels and the grouping put the same marks together.
spec fn agree(marks: [Mark], labels: [Size], grouping: Grouping) -> Bool {
  marks.size <= labels.size and every a in 0..marks.size {
    every b in 0..marks.size {
      (labels[a] == labels[b]) == grouping.joins(marks[a], marks[b])
    }
  }
}

proof fn labels_are_exact(marks: [Mark], entries: [Entry], places: [Size], labels: [Size]) {
  require describes(marks, entries, places), entries.size <= 1 << 48
  require is_complete(entries, labels), is_forced(entries, labels)
  claim is_labeling(marks, labels[..marks.size])

  found = grouped_by(marks, mark => labels.get(marks.find(mark) else 0) else Size(0))
  prove every a in 0..marks.size {
    every b in 0..marks.size {
      if marks[a] == marks[b] { labels[a] == labels[b] }
    }
  } by {
    same_links(marks, places, marks[a].premises, entries[a].premises, entries[b].premises)
    same_links(marks, places, marks[a].targets, entries[a].targets, entries[b].targets)
    among_themselves(marks, entries, places, labels, marks[a].premises, entries[a].premises)
    among_themselves(marks, entries, places, labels, marks[a].targets, entries[a].targets)
  }

  no_match_is_missed(marks, entries, places, labels, found)
  prove every a in 0..marks.size {
    every b in 0..marks.size {
      if labels[a] == labels[b] { are_repeats(marks, marks[a], marks[b]) }
    }
  } by {
    prove every other: Grouping {
      if joins_all_matches(marks, other) { other.joins(marks[a], marks[b]) }
    } by {
      labeling = labeling_for(marks, entries, other)
      labeling_is_complete(marks, entries, places, other, labeling.labels)
    }
  }
}

proof fn same_links(marks: [Mark], places: [Size], names: [Name], a: [Size], b: [Size]) {
  require tell_names_apart(marks, places)
  require all_lead_to(marks, places, names, a), all_lead_to(marks, places, names, b)
  claim a == b
}

proof fn among_themselves(
  marks: [Mark],
  entries: [Entry],
  places: [Size],
  labels: [Size],
  names: [Name],
  links: [Size],
) {
  require describes_names(marks, entries, places),
    labels.size == entries.size,
    all_lead_to(marks, places, names, links)
  claim repeats.are_among(labels, links, links)
}

proof fn no_match_is_missed(
  marks: [Mark],
  entries: [Entry],
  places: [Size],
  labels: [Size],
  grouping: Grouping,
) {
  require describes(marks, entries, places),
    is_complete(entries, labels),
    agree(marks, labels, grouping)
  claim joins_all_matches(marks, grouping)

  // A name whose marks have one label has that label too.
  prove every a in 0..marks.size {
    if every b in 0..marks.size {
      if places[b] == places[a] { labels[b] == labels[a] }
    } {
      together(labels, places[a], a)
    }
  }

  prove every a in 0..marks.size {
    every b in 0..marks.size {
      if names_match(marks, grouping, marks[a].name, marks[b].name) {
        together(labels, places[a], places[b])
      }
    }
  }

  prove every a in 0..marks.size {
    every b in 0..marks.size {
      if marks_match(marks, grouping, marks[a], marks[b]) { labels[a] == labels[b] }
    }
  } by {
    links_follow_names(
      marks,
      places,
      labels,
      grouping,
      marks[a].premises,
      marks[b].premises,
      entries[a].premises,
      entries[b].premises,
    )
    links_follow_names(
      marks,
      places,
      labels,
      grouping,
      marks[a].targets,
      marks[b].targets,
      entries[a].targets,
      entries[b].targets,
    )
  }
}

proof fn links_follow_names(
  marks: [Mark],
  places: [Size],
  labels: [Size],
  grouping: Grouping,
  xs: [Name],
  ys: [Name],
  from_xs: [Size],
  from_ys: [Size],
) {
  require all_lead_to(marks, places, xs, from_xs), all_lead_to(marks, places, ys, from_ys)
  require places.size == marks.size, lists_match(marks, grouping, xs, ys)
  require every a in 0..marks.size {
    every b in 0..marks.size {
      if names_match(marks, grouping, marks[a].name, marks[b].name) {
        together(labels, places[a], places[b])
      }
    }
  }

  claim repeats.are_among(labels, from_xs, from_ys), repeats.are_among(labels, from_ys, from_xs)
  claim (xs.size == 0) == (ys.size == 0)
}

// The position of the first mark in this one's group.
spec fn leader(marks: [Mark], grouping: Grouping, at: Int) -> Size {
  mark = marks.get(at) else return 0
  Size.of(marks.map(each => grouping.labels.get(each)).find(grouping.labels.get(mark)) else 0)
    else Size(0)
}

// A name whose marks are in one group joins it, and any other name stays alone.
spec fn label_for(marks: [Mark], entries: [Entry], grouping: Grouping, n: Int) -> Size {
  entry = entries.get(n) else return 0
  if n < marks.size { return leader(marks, grouping, n) }
  if entry.premises.first() is some(first) and every at in entry.premises {
    leader(marks, grouping, at) == leader(marks, grouping, first)
  } {
    return leader(marks, grouping, first)
  }

  Size.of(n) else Size(0)
}

spec fn names_follow_marks(size: Int, entries: [Entry], labels: [Size]) -> Bool {
  0 <= size <= labels.size == entries.size
    and (every at in 0..size { labels[at] < size })
    and every n in size..entries.size {
      (labels[n] < size and every at in entries[n].premises { together(labels, n, at) })
        or (labels[n] == n and every at in entries[n].premises {
          not repeats.all_with(labels, entries[n].premises, at)
        })
    }
}

spec fn labeling_for(marks: [Mark], entries: [Entry], grouping: Grouping) -> Labeling {
  require marks.size <= entries.size <= 1 << 48
  require every n in marks.size..entries.size {
    every at in entries[n].premises { at < marks.size }
  }

  claim agree(marks, result.labels, grouping)
  claim names_follow_marks(marks.size, entries, result.labels)

  prove every at in 0..marks.size {
    leader(marks, grouping, at) < marks.size
      and grouping.joins(marks[at], marks[leader(marks, grouping, at)])
  }

  labels = range_list(0, entries.size).map(n => label_for(marks, entries, grouping, n))
  prove every at in 0..marks.size { labels[at] == leader(marks, grouping, at) }
  Labeling { labels }
}

proof fn labeling_is_complete(
  marks: [Mark],
  entries: [Entry],
  places: [Size],
  grouping: Grouping,
  labels: [Size],
) {
  require describes(marks, entries, places), joins_all_matches(marks, grouping)
  require agree(marks, labels, grouping), names_follow_marks(marks.size, entries, labels)
  claim is_complete(entries, labels)

  prove every a in 0..marks.size {
    every b in 0..marks.size {
      if are_alike(labels, entries[a], entries[b]) { labels[a] == labels[b] }
    }
  } by {
    names_follow_links(
      marks,
      places,
      labels,
      grouping,
      marks[a].premises,
      marks[b].premises,
      entries[a].premises,
      entries[b].premises,
    )
    names_follow_links(
      marks,
      places,
      labels,
      grouping,
      marks[a].targets,
      marks[b].targets,
      entries[a].targets,
      entries[b].targets,
    )
  }
}

proof fn names_follow_links(
  marks: [Mark],
  places: [Size],
  labels: [Size],
  grouping: Grouping,
  xs: [Name],
  ys: [Name],
  from_xs: [Size],
  from_ys: [Size],
) {
  require all_lead_to(marks, places, xs, from_xs), all_lead_to(marks, places, ys, from_ys)
  require repeats.are_among(labels, from_xs, from_ys), repeats.are_among(labels, from_ys, from_xs)
  require places.size == marks.size,
    every a in 0..marks.size {
      every b in 0..marks.size {
        if together(labels, places[a], places[b]) {
          names_match(marks, grouping, marks[a].name, marks[b].name)
        }
      }
    }

  claim lists_match(marks, grouping, xs, ys)
}
