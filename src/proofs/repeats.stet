// The invariants of `label`, and why each pass keeps them.
part of repeats

// `found` has the labels of `links`, each once and in order.
spec fn are_labels(labels: [Size], links: [Size], found: [Size]) -> Bool {
  found.strictly_sorted((a, b) => a < b)
    and (every at in links { at < labels.size and found.has(labels[at]) })
    and (every own in found {
      any at in links { at < labels.size and labels[at] == own }
    })
}

spec fn is_key(labels: [Size], entry: Entry, key: Entry) -> Bool {
  key.wording == entry.wording
    and are_labels(labels, entry.premises, key.premises)
    and are_labels(labels, entry.targets, key.targets)
}

// The groups of a and b have become one, and no others have.
spec fn is_merge(before: [Size], after: [Size], a: Size, b: Size) -> Bool {
  refines(before, after) and together(after, a, b) and every at in 0..before.size {
    after[at] == before[at]
      or ((before[at] == before[a] or before[at] == before[b])
        and (after[at] == before[a] or after[at] == before[b]))
  }
}

spec fn is_match(
  before: Map<Entry, Size>,
  after: Map<Entry, Size>,
  key: Entry,
  at: Size,
  first: Size,
) -> Bool {
  if key.wording is :name {
    identical(before, after) and first == if key.premises.size == 1 { key.premises[0] } else { at }
  } else {
    first == (before.get(key) else at)
      and after.get(key) == first
      and every other: Entry { other == key or after.get(other) == before.get(other) }
  }
}

// Even a stale key says what its entry does, since a label is a member of its group.
spec fn are_filed(entries: [Entry], labels: [Size], seen: Map<Entry, Size>) -> Bool {
  every key: Entry {
    if seen.get(key) is some(at) { at < entries.size and are_alike(labels, key, entries[at]) }
  }
}

// The entry is in the group that its key calls for.
spec fn is_matched(labels: [Size], seen: Map<Entry, Size>, key: Entry, at: Int) -> Bool {
  if key.wording is :name {
    key.premises.size != 1 or together(labels, at, key.premises[0])
  } else {
    seen.get(key) is some(first) and together(labels, at, first)
  }
}

spec fn are_handled(
  entries: [Entry],
  labels: [Size],
  seen: Map<Entry, Size>,
  keys: [Entry],
  is_waiting: [Bool],
) -> Bool {
  keys.size == entries.size == is_waiting.size and every at in 0..entries.size {
    is_waiting[at]
      or (is_key(labels, entries[at], keys[at]) and is_matched(labels, seen, keys[at], at))
  }
}

proof fn alike_through(labels: [Size], key: Entry, a: Entry, b: Entry) {
  require are_alike(labels, key, a), are_alike(labels, key, b)
  claim are_alike(labels, a, b)
}

proof fn stay_alike(fine: [Size], coarse: [Size], a: Entry, b: Entry) {
  require refines(fine, coarse), are_alike(fine, a, b)
  claim are_alike(coarse, a, b)
}

proof fn key_stays(before: [Size], after: [Size], entry: Entry, key: Entry) {
  require is_key(before, entry, key), before.size == after.size
  require every at in entry.premises { before[at] == after[at] }
  require every at in entry.targets { before[at] == after[at] }
  claim is_key(after, entry, key)
}

proof fn match_is_forced(
  entries: [Entry],
  labels: [Size],
  before: Map<Entry, Size>,
  after: Map<Entry, Size>,
  key: Entry,
  at: Size,
  first: Size,
) {
  require at < entries.size == labels.size,
    every own in labels { own < labels.size and labels[own] == own }
  require is_forced(entries, labels), are_filed(entries, labels, before)
  require is_key(labels, entries[at], key), is_match(before, after, key, at, first)
  claim are_filed(entries, labels, after)
  claim every other: Labeling {
    if is_complete(entries, other.labels) { together(other.labels, at, first) }
  }

  prove every other: Labeling {
    if is_complete(entries, other.labels) { together(other.labels, at, first) }
  } by {
    if key.wording is not :name {
      alike_through(labels, key, entries[at], entries[first])
      stay_alike(labels, other.labels, entries[at], entries[first])
    }
  }
}

proof fn same_labels(labels: [Size], a: [Size], b: [Size], of_a: [Size], of_b: [Size]) {
  require are_among(labels, a, b), are_among(labels, b, a)
  require are_labels(labels, a, of_a), are_labels(labels, b, of_b)
  claim of_a == of_b
}

proof fn one_label(labels: [Size], links: [Size], found: [Size], one: Size) {
  require are_labels(labels, links, found), all_with(labels, links, one)
  claim found.size == 1 and found[0] == labels[one]
}

proof fn all_handled(entries: [Entry], labels: [Size], seen: Map<Entry, Size>, keys: [Entry]) {
  require entries.size == labels.size == keys.size,
    every own in labels { own < labels.size and labels[own] == own }
  require every at in 0..entries.size {
    is_key(labels, entries[at], keys[at]) and is_matched(labels, seen, keys[at], at)
  }

  claim is_complete(entries, labels)

  prove every a in 0..entries.size {
    every b in 0..entries.size {
      if are_alike(labels, entries[a], entries[b]) { keys[a] == keys[b] }
    }
  } by {
    same_labels(
      labels,
      entries[a].premises,
      entries[b].premises,
      keys[a].premises,
      keys[b].premises,
    )
    same_labels(labels, entries[a].targets, entries[b].targets, keys[a].targets, keys[b].targets)
  }

  prove every a in 0..entries.size {
    every b in entries[a].premises {
      if entries[a].wording is :name and all_with(labels, entries[a].premises, b) {
        together(labels, a, b)
      }
    }
  } by {
    one_label(labels, entries[a].premises, keys[a].premises, b)
  }
}
