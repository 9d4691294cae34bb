fn says(words: Str, targets: List<Size> = [], premises: List<Size> = []) -> Entry {
  Entry { wording: :objection(words), premises, targets }
}

// Gives each entry the position of its first repeat, so that two labelings can be compared.
fn firsts(labels: [Size]) -> List<Int> {
  labels.map(each_label => labels.find(each_label) else panic("it came from this list"))
}

test "the same words against the same statements are a repeat, in any order" {
  expect firsts(label([says("p"), says("q"), says("no", [0, 1]), says("no", [1, 0, 1])]))
    == [0, 1, 2, 2]
}

test "other words, another target or another premise make a new objection" {
  other = each(says("never", [0]), says("no", [1]), says("no", [0, 1]), says("no", [0], [1]))
  expect firsts(label([says("p"), says("q"), says("no", [0]), other])) == [0, 1, 2, 3]
}

test "identical replies to repeats are repeats too" {
  entries = [says("yes", [2]), says("yes", [3]), says("no", [4]), says("no", [4]), says("p")]
  expect firsts(label(entries)) == [0, 0, 2, 2, 4]
}

// The slow way: compare every pair, again and again.
fn label_by_pairs(entries: [Entry]) -> List<Size> {
  var labels = List.filled_by(entries.size, at => Size(at))
  for _ in entries {
    for i, a in entries {
      for j, b in entries {
        if a.wording == b.wording
            and Set.of(a.premises.map(at => labels[at])) == Set.of(b.premises.map(at => labels[at]))
            and Set.of(a.targets.map(at => labels[at])) == Set.of(b.targets.map(at => labels[at])) {
          labels =
            labels.map(each_label => if each_label == labels[j] { labels[i] } else { each_label })
        }
      }
    }
  }

  labels
}

type Place = Int where 0 <= it < 8
type Change = reword(Place) | need(Place, Place) | oppose(Place, Place)

test "matches the slow way" (changes: List<Change>) {
  var entries = List.filled(8, says("a"))
  for change in changes {
    match change {
      :reword(at) => entries[at].wording = :objection("b")
      :need(at, other) => entries[at].premises.push(other)
      :oppose(at, other) => entries[at].targets.push(other)
    }
  }

  expect firsts(label(entries)) == firsts(label_by_pairs(entries))
}
