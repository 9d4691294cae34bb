// Joins the marks of all the papers into one debate. The marks are sorted first, so nothing that
// comes after can depend on the order of the papers.
import ./grouping
import ./paper { Mark, Mistake, Name, Paper }
import ./verdicts { Link, Verdict }

// A mark and its repeats. The first gives the statement its name and its words.
pub type Statement { pub readonly marks: List<Mark> } where marks.size > 0

pub fn Statement.name(self) -> Str { @marks[0].name }
pub fn Statement.is_proposal(self) -> Bool { @marks.any(mark => mark.kind == :proposal) }

// The three lists go by the statements' numbers, which are in order of their names.
pub type Debate {
  pub readonly statements: List<Statement>,
  pub readonly links: List<List<Link>>,
  pub readonly verdicts: List<Verdict>,
}
  claim @links.size == @statements.size and verdicts.follows_rule(@links, @verdicts)

pub data Refused { mistakes: List<Mistake> }

pub fn join(papers: [Paper]) -> Debate {
  // No verdict comes from papers with a mark that couldn't be read.
  claim if succeeds {
    every each in papers { each.mistakes.is_empty() }
  }

  // These come first, since a mark that wasn't read would make its name look unknown too.
  refuse_any(papers.flat_map(each => each.mistakes))

  var marks = papers.flat_map(each => each.marks).sorted_by(mark => mark.sort_key())
  marks.dedup()

  positions = first_positions(marks)
  refuse_any(marks.flat_map(mark => unknown_names(mark, positions)))

  labels = grouping.label(marks, positions)
  refuse_any(name_clashes(marks, positions, labels))
  assemble(marks, positions, labels)
}

fn first_positions(marks: [Mark]) -> Map<Name, Size> {
  claim grouping.is_index(marks, result)

  var positions = Map<Name, Size>()
  for at, mark in marks { _ = positions.get_or_insert(mark.name, at) }
  positions
}

fn refuse_any(take mistakes: List<Mistake>) {
  claim succeeds == (old mistakes).is_empty()

  if mistakes.is_empty() { return }
  mistakes.sort()
  mistakes.dedup()
  fail Refused { mistakes }
}

fn mistake_in(mark: Mark, message: Str) -> Mistake {
  Mistake { file: mark.file, line: mark.line, message }
}

fn unknown_names(mark: Mark, positions: Map<Name, Size>) -> List<Mistake> {
  (mark.premises + mark.targets)
    .filter(name => not positions.has(name))
    .map(name => mistake_in(mark, "{mark.name} refers to \"{name}\", which no paper marks"))
}

// A name may be used again only for a repeat.
fn name_clashes(marks: [Mark], positions: Map<Name, Size>, labels: [Size]) -> List<Mistake> {
  var mistakes = List<Mistake>()
  for at, mark in marks {
    first = positions[mark.name]
    if labels[at] == labels[first] { continue }

    place = "{marks[first].file}:{marks[first].line}"
    mistakes.push(
      mistake_in(mark, "{mark.name} is also marked at {place}, with other words or links")
    )
  }

  mistakes
}

// Makes one statement for each label, and turns "against" around into links of the target.
fn assemble(marks: [Mark], positions: Map<Name, Size>, labels: [Size]) -> Debate {
  var statements = List<Statement>(), numbers = Map<Size, Size>()
  for at, mark in marks {
    number = numbers.get_or_insert(labels[at], statements.size)
    if number == statements.size {
      statements.push(Statement { marks: [mark] })
    } else {
      statements[number].marks.push(mark)
    }
  }

  var found = List.filled(statements.size, Set<Link>())
  for at, mark in marks {
    number = numbers[labels[at]]
    for premise in mark.premises {
      _ = found[number].add(Link { role: :premise, source: numbers[labels[positions[premise]]] })
    }

    for target in mark.targets {
      _ = found[numbers[labels[positions[target]]]].add(Link { role: :objection, source: number })
    }
  }

  links = found.map(own => own.keys().sorted_by(link => (Int(link.role), link.source)))
  Debate { statements, verdicts: verdicts.judge(links), links }
}
