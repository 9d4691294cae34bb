// Decides which marks are repeats. Marks link to names, and a name may be marked several times. If
// it stood for just one of those marks, a repeat could take over another statement's name, and so
// make that statement look like a repeat too. So such a name has an entry of its own in `repeats`.
import unicode
import ./paper { Mark, Name }
import ./repeats { Entry }

// Returns a label for each mark. `positions` has one mark for each name.
pub fn label(marks: [Mark], positions: Map<Name, Size>) -> List<Size> {
  var labels = repeats.label(entries_for(marks, positions, find_names(marks, positions)))
  labels.truncate(marks.size)
  labels
}

// `entry_at` goes from a name's position to its entry. `shared` lists the marks of each name that
// has several, and the entries of those names come after the marks'.
data Names { entry_at: List<Size>, shared: List<List<Size>> }

fn find_names(marks: [Mark], positions: Map<Name, Size>) -> Names {
  var entry_at = List.filled_by(marks.size, at => Size(at)), shared = List<List<Size>>()
  for at, mark in marks {
    first = positions[mark.name]
    if first == at { continue }
    if entry_at[first] == first {
      entry_at[first] = Size(marks.size + shared.size)
      shared.push([first, at])
    } else {
      shared[entry_at[first] - marks.size].push(at)
    }
  }

  Names { entry_at, shared }
}

fn entries_for(marks: [Mark], positions: Map<Name, Size>, names: Names) -> List<Entry> {
  var entries = marks.map(mark => Entry {
    wording: wording_of(mark),
    premises: mark.premises.map(name => names.entry_at[positions[name]]),
    targets: mark.targets.map(name => names.entry_at[positions[name]]),
  })

  entries.append(names.shared.map(premises => Entry { wording: :name, premises, targets: [] }))
  entries
}

// Only an objection is recognized under another name. Two claims that both say "it's cheap" may be
// about different things, so a mark that isn't against anything keeps its name in its wording.
fn wording_of(mark: Mark) -> repeats.Wording {
  words = unicode.name_key(mark.words)
  if mark.targets.is_empty() { :claim(mark.name, words) } else { :objection(words) }
}
