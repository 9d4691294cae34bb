// Finds the marks that repeat one another. Without this, a member could revive an objection that
// has been answered just by writing it again under a new name.
//
// Two entries are repeats if they have the same wording and their links lead to the same entries,
// or to repeats of them. So one merge can lead to others: once two objections are one, so are two
// identical rebuttals that each named one of them.
part proofs/repeats

// A `name` stands for all of its premises, and joins their group once they're in one.
pub type Wording = objection(words: Text) | claim(name: Text, words: Text) | name

// Links are positions in the list of entries.
pub data Entry { wording: Wording, premises: List<Size>, targets: List<Size> }

pub spec fn together(labels: [Size], a: Int, b: Int) -> Bool {
  0 <= a < labels.size and 0 <= b < labels.size and labels[a] == labels[b]
}

pub spec fn are_among(labels: [Size], links: [Size], others: [Size]) -> Bool {
  every a in links {
    any b in others { together(labels, a, b) }
  }
}

pub spec fn are_alike(labels: [Size], a: Entry, b: Entry) -> Bool {
  a.wording == b.wording
    and are_among(labels, a.premises, b.premises)
    and are_among(labels, b.premises, a.premises)
    and are_among(labels, a.targets, b.targets)
    and are_among(labels, b.targets, a.targets)
}

pub spec fn all_with(labels: [Size], links: [Size], one: Size) -> Bool {
  links.size > 0 and every at in links { together(labels, at, one) }
}

// With these labels, there's nothing more to merge.
pub spec fn is_complete(entries: [Entry], labels: [Size]) -> Bool {
  labels.size == entries.size and every a in 0..entries.size {
    if entries[a].wording is :name {
      every b in entries[a].premises {
        if all_with(labels, entries[a].premises, b) { together(labels, a, b) }
      }
    } else {
      every b in 0..entries.size {
        if are_alike(labels, entries[a], entries[b]) { together(labels, a, b) }
      }
    }
  }
}

// Entries that share a label in `fine` share one in `coarse`.
pub spec fn refines(fine: [Size], coarse: [Size]) -> Bool {
  fine.size == coarse.size and every a in 0..fine.size {
    every b in 0..fine.size {
      if fine[a] == fine[b] { coarse[a] == coarse[b] }
    }
  }
}

pub spec data Labeling { labels: List<Size> }

// Nothing is merged that doesn't have to be.
pub spec fn is_forced(entries: [Entry], labels: [Size]) -> Bool {
  every other: Labeling {
    if is_complete(entries, other.labels) { refines(labels, other.labels) }
  }
}

// A group's label is the position of one of its members.
type Groups { label_of: List<Size>, members: List<List<Size>> }
  claim @members.size == @label_of.size
  claim every at, own in @label_of {
    own < @members.size and @label_of[own] == own and @members[own].has(Size(at))
  }
  claim every own, group in @members {
    every at in group { at < @label_of.size and @label_of[at] == own }
  }

// The entries to look at, with the fewest links first. Otherwise one with many links would be
// looked at again after each of a long run of merges.
type Queue { waiting: Heap<(Size, Size)> = Heap(), is_waiting: List<Bool> }
  claim every at, is_due in @is_waiting {
    if is_due {
      any each in @waiting.items() { each.1 == at }
    }
  }

// Returns a label for each entry. Entries have the same label exactly when they're repeats.
pub fn label(entries: [Entry]) -> List<Size> {
  require entries.all(entry => entry.premises.all(at => at < entries.size))
  require entries.all(entry => entry.targets.all(at => at < entries.size))
  claim is_complete(entries, result)
  claim is_forced(entries, result)

  mentioned_by = find_mentions(entries)
  var groups = Groups.new(entries.size), seen = Map<Entry, Size>()
  var due = Queue { is_waiting: List.filled(entries.size, false) }
  for at, entry in entries {
    invariant due.is_waiting.size == entries.size
      and every earlier in 0..at { due.is_waiting[earlier] }

    due.add(at, entry)
  }

  spec var keys = entries.map(entry => entry)  // Each entry as it was last looked at.
  while due.next() is some(at) {
    // Each merge so far was forced, and an entry that isn't waiting is where its key puts it.
    invariant is_forced(entries, groups.label_of) and are_filed(entries, groups.label_of, seen)
    invariant are_handled(entries, groups.label_of, seen, keys, due.is_waiting)

    spec (before, seen_before, was_due) = (groups.label_of, seen, due.is_waiting)
    key = groups.relabeled(entries[at])
    first = find_match(edit seen, key, at)
    proof match_is_forced(entries, before, seen_before, seen, key, at, first)
    moved = groups.merge(first, at)
    due.add_mentions(moved, mentioned_by, entries)
    spec keys[at] = key
    prove every n in 0..entries.size {
      if not due.is_waiting[n] { is_key(groups.label_of, entries[n], keys[n]) }
    } by {
      key_stays(before, groups.label_of, entries[n], keys[n])
    }
  }

  proof all_handled(entries, groups.label_of, seen, keys)
  groups.label_of
}

// Lists, for each entry, those that link to it.
fn find_mentions(entries: [Entry]) -> List<List<Size>> {
  claim result.size == entries.size
  claim every at, entry in entries {
    (every other in entry.premises { other < result.size and result[other].has(Size(at)) })
      and (every other in entry.targets { other < result.size and result[other].has(Size(at)) })
  }

  var mentioned_by = List.filled(entries.size, List<Size>())
  for at, entry in entries {
    for other in entry.premises { mentioned_by[other].push(at) }
    for other in entry.targets { mentioned_by[other].push(at) }
  }

  mentioned_by
}

// Returns an entry whose group `at` belongs in, which may be itself.
fn find_match(edit seen: Map<Entry, Size>, key: Entry, at: Size) -> Size {
  claim is_match(old seen, seen, key, at, result)

  // A key that has gone stale holds a label that's no longer used, so it can't match again.
  if key.wording is not :name { return seen.get_or_insert(key, at) }
  if key.premises is [only] { only } else { at }
}

fn Queue.add(edit self, at: Size, entry: Entry) {
  claim at < @is_waiting.size == old @is_waiting.size
  claim every n in 0..@is_waiting.size { @is_waiting[n] == (n == at or (old @is_waiting)[n]) }

  if replace(edit @is_waiting[at], true) { return }
  @waiting.push((Size(entry.premises.size + entry.targets.size), at), (a, b) => a < b)
}

fn Queue.add_mentions(edit self, moved: [Size], mentioned_by: [List<Size>], entries: [Entry]) {
  claim @is_waiting.size == old @is_waiting.size
  claim every n, was_due in old @is_waiting {
    if was_due { @is_waiting[n] }
  }

  claim every at in moved {
    at < mentioned_by.size and every other in mentioned_by[at] { @is_waiting.get(other) == true }
  }

  for at in moved {
    for other in mentioned_by[at] { @add(other, entries[other]) }
  }
}

fn Queue.next(edit self) -> Size? {
  claim @is_waiting.size == old @is_waiting.size
  claim if result is some(at) {
    at < @is_waiting.size
      and every n in 0..@is_waiting.size { @is_waiting[n] == (n != at and (old @is_waiting)[n]) }
  } else {
    every is_due in old @is_waiting { not is_due }
  }

  (_, at) = try @waiting.pop((a, b) => a < b)
  @is_waiting[at] = false
  at
}

fn Groups.new(size: Size) -> Groups {
  claim result.label_of.size == size and every at in 0..size { result.label_of[at] == at }

  Groups {
    label_of: List.filled_by(size, at => Size(at)),
    members: List.filled_by(size, at => [Size(at)]),
  }
}

fn Groups.relabeled(self, entry: Entry) -> Entry {
  claim is_key(@label_of, entry, result)

  Entry {
    wording: entry.wording,
    premises: @labels(entry.premises),
    targets: @labels(entry.targets),
  }
}

fn Groups.labels(self, positions: [Size]) -> List<Size> {
  claim are_labels(@label_of, positions, result)

  var found = positions.map(at => @label_of[at])
  found.sort()
  found.dedup()
  found
}

// Returns the entries whose label changed. They're the smaller group, so none changes often.
fn Groups.merge(edit self, a: Size, b: Size) -> List<Size> {
  claim is_merge(old @label_of, @label_of, a, b)
  claim every at, own in old @label_of { @label_of.get(at) == own or result.has(Size(at)) }

  var kept = @label_of[a], dropped = @label_of[b]
  if kept == dropped { return [] }
  if @members[kept].size < @members[dropped].size { swap(edit kept, edit dropped) }

  moved = replace(edit @members[dropped], [])
  for at in moved { @label_of[at] = kept }
  prove every at, own in old @label_of {
    @label_of[at] == if own == dropped { kept } else { own }
  }

  @members[kept].extend(moved)
  moved
}
