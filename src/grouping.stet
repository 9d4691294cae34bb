// Decides which marks are repeats. Marks link to names, and a name may be marked several times. If
// it stood for just one of those marks, a repeat could take over another statement's name, and so
// make that statement look like a repeat too. So such a name has an entry of its own in `repeats`.
part proofs/grouping

import ./paper { Mark, Name }
import ./repeats { Entry, Labeling, are_alike, is_complete, is_forced, together }
import ./spelling { key_of }

// A way to sort marks into groups. What follows defines a repeat, and shares nothing with the code.
pub spec data Grouping { labels: SpecMap<Mark, Size> }

pub spec fn Grouping.joins(self, a: Mark, b: Mark) -> Bool { @labels.get(a) == @labels.get(b) }

pub spec fn names_match(marks: [Mark], grouping: Grouping, x: Name, y: Name) -> Bool {
  x == y or every a in marks {
    every b in marks {
      if a.name == x and b.name == y { grouping.joins(a, b) }
    }
  }
}

pub spec fn lists_match(marks: [Mark], grouping: Grouping, xs: [Name], ys: [Name]) -> Bool {
  (every x in xs {
    any y in ys { names_match(marks, grouping, x, y) }
  })
    and (every y in ys {
      any x in xs { names_match(marks, grouping, x, y) }
    })
}

// They have the same words, and the same name unless they're against something.
pub spec fn words_match(a: Mark, b: Mark) -> Bool {
  key_of(a.words) == key_of(b.words)
    and (a.name == b.name or (a.targets.size > 0 and b.targets.size > 0))
}

pub spec fn marks_match(marks: [Mark], grouping: Grouping, a: Mark, b: Mark) -> Bool {
  words_match(a, b)
    and lists_match(marks, grouping, a.premises, b.premises)
    and lists_match(marks, grouping, a.targets, b.targets)
}

pub spec fn joins_all_matches(marks: [Mark], grouping: Grouping) -> Bool {
  every a in marks {
    every b in marks {
      if marks_match(marks, grouping, a, b) { grouping.joins(a, b) }
    }
  }
}

// Two marks are repeats if there's no way to join all that match and still keep these apart. So
// they never count as repeats just on the assumption that they are.
pub spec fn are_repeats(marks: [Mark], a: Mark, b: Mark) -> Bool {
  every grouping: Grouping {
    if joins_all_matches(marks, grouping) { grouping.joins(a, b) }
  }
}

pub spec fn are_marked(marks: [Mark], names: [Name]) -> Bool {
  every name in names {
    any mark in marks { mark.name == name }
  }
}

pub spec fn links_are_known(marks: [Mark]) -> Bool {
  every mark in marks {
    are_marked(marks, mark.premises) and are_marked(marks, mark.targets)
  }
}

// `positions` has one mark for each name, and no other names.
pub spec fn is_index(marks: [Mark], positions: Map<Name, Size>) -> Bool {
  (every mark in marks { positions.has(mark.name) }) and every name: Name {
    if positions.get(name) is some(at) { at < marks.size and marks[at].name == name }
  }
}

// Two marks have the same label exactly when they're repeats.
pub spec fn is_labeling(marks: [Mark], labels: [Size]) -> Bool {
  labels.size == marks.size and every a in 0..marks.size {
    every b in 0..marks.size {
      (labels[a] == labels[b]) == are_repeats(marks, marks[a], marks[b])
    }
  }
}

pub spec fn are_keys(marks: [Mark], keys: [Text]) -> Bool {
  keys.size == marks.size and every at, mark in marks { key_of(mark.words) == keys[at] }
}

pub fn label(marks: [Mark], keys: [Text], positions: Map<Name, Size>) -> List<Size> {
  proved require are_keys(marks, keys), is_index(marks, positions)
  claim is_labeling(marks, result)

  names = find_names(marks, positions)
  entries = entries_for(marks, keys, positions, names)
  var labels = repeats.label(entries)
  proof labels_are_exact(marks, entries, places_of(marks, positions, names.entry_at), labels)
  labels.truncate(marks.size)
  labels
}

// `entry_at` goes from a name's position to its entry. `shared` lists the marks of each name that
// has several, and the entries of those names come after the marks'.
data Names { entry_at: List<Size>, shared: List<List<Size>> }

fn find_names(marks: [Mark], positions: Map<Name, Size>) -> Names {
  proved require is_index(marks, positions)
  claim result.entry_at.size == marks.size
  claim are_places(marks, places_of(marks, positions, result.entry_at), result.shared)

  spec firsts = marks.map(mark => positions.get(mark.name) else Size(0))
  var entry_at = List.filled_by(marks.size, at => Size(at)), shared = List<List<Size>>()
  for at, mark in marks {
    invariant are_found(firsts, at, entry_at, shared)

    first = positions[mark.name]
    if first == at { continue }
    if entry_at[first] == first {
      entry_at[first] = Size(marks.size + shared.size)
      shared.push([first, at])
    } else {
      shared[entry_at[first] - marks.size].push(at)
    }
  }

  Names { entry_at, shared }
}

fn entries_for(
  marks: [Mark],
  keys: [Text],
  positions: Map<Name, Size>,
  names: Names,
) -> List<Entry> {
  spec places = places_of(marks, positions, names.entry_at)
  proved require are_keys(marks, keys),
    is_index(marks, positions),
    are_places(marks, places, names.shared)
  claim describes(marks, result, places)

  var entries = List.filled_by(marks.size, at => Entry {
    wording: wording_of(marks[at], keys[at]),
    premises: look_up(marks[at].premises, positions, names.entry_at),
    targets: look_up(marks[at].targets, positions, names.entry_at),
  })

  entries.append(names.shared.map(premises => Entry { wording: :name, premises, targets: [] }))
  entries
}

fn look_up(links: [Name], positions: Map<Name, Size>, entry_at: [Size]) -> List<Size> {
  claim are_looked_up(links, positions, entry_at, result)

  links.map(name => entry_at[positions[name]])
}

// Only an objection is recognized under another name. Two claims that both say "it's cheap" may be
// about different things, so a mark that isn't against anything keeps its name in its wording.
fn wording_of(mark: Mark, key: Text) -> repeats.Wording {
  proved require key_of(mark.words) == key
  claim is_wording(mark, result)

  if mark.targets.is_empty() { :claim(mark.name, key) } else { :objection(key) }
}
