// Finds the marks that repeat one another. Without this, a member could revive an objection that
// has been answered just by writing it again under a new name.
//
// Two entries are repeats if they have the same wording and their links lead to the same entries,
// or to repeats of them. So one merge can lead to others: once two objections are one, so are two
// identical rebuttals that each named one of them.

// A `name` stands for all of its premises, and joins their group once they're in one.
pub type Wording = objection(words: Text) | claim(name: Text, words: Text) | name

// Links are positions in the list of entries.
pub data Entry { wording: Wording, premises: List<Size>, targets: List<Size> }

type Groups { label_of: List<Size>, members: List<List<Size>> }

// The entries to look at, with the fewest links first. Otherwise one with many links would be
// looked at again after each of a long run of merges.
type Queue { waiting: Heap<(Size, Size)> = Heap(), is_waiting: List<Bool> }

// Returns a label for each entry. Entries have the same label exactly when they're repeats.
pub fn label(entries: [Entry]) -> List<Size> {
  var mentioned_by = List.filled(entries.size, List<Size>())
  for at, entry in entries {
    for other in entry.premises + entry.targets { mentioned_by[other].push(at) }
  }

  var groups = Groups.new(entries.size), seen = Map<Entry, Size>()
  var due = Queue { is_waiting: List.filled(entries.size, false) }
  for at, entry in entries { due.add(at, entry) }
  while due.next() is some(at) {
    first = find_match(edit seen, groups.relabeled(entries[at]), at)
    for moved in groups.merge(first, at) {
      for other in mentioned_by[moved] { due.add(other, entries[other]) }
    }
  }

  groups.label_of
}

// Returns an entry whose group `at` belongs in, which may be itself.
fn find_match(edit seen: Map<Entry, Size>, key: Entry, at: Size) -> Size {
  // A key that has gone stale holds a label that's no longer used, so it can't match again.
  if key.wording is not :name { return seen.get_or_insert(key, at) }
  if key.premises is [only] { only } else { at }
}

fn Queue.add(edit self, at: Size, entry: Entry) {
  if replace(edit @is_waiting[at], true) { return }
  @waiting.push((Size(entry.premises.size + entry.targets.size), at), (a, b) => a < b)
}

fn Queue.next(edit self) -> Size? {
  (_, at) = try @waiting.pop((a, b) => a < b)
  @is_waiting[at] = false
  at
}

fn Groups.new(size: Size) -> Groups {
  Groups {
    label_of: List.filled_by(size, at => Size(at)),
    members: List.filled_by(size, at => [Size(at)]),
  }
}

fn Groups.relabeled(self, entry: Entry) -> Entry {
  Entry {
    wording: entry.wording,
    premises: @labels(entry.premises),
    targets: @labels(entry.targets),
  }
}

fn Groups.labels(self, positions: [Size]) -> List<Size> {
  var found = positions.map(at => @label_of[at])
  found.sort()
  found.dedup()
  found
}

// Returns the entries whose label changed. They're the smaller group, so none changes often.
fn Groups.merge(edit self, a: Size, b: Size) -> List<Size> {
  var kept = @label_of[a], dropped = @label_of[b]
  if kept == dropped { return [] }
  if @members[kept].size < @members[dropped].size { swap(edit kept, edit dropped) }

  moved = replace(edit @members[dropped], [])
  for at in moved { @label_of[at] = kept }
  @members[kept].extend(moved)
  moved
}
