// Compares the refusals for near repeats, merged proposals, withdrawals and quotations with a slow
// model of README.md, which tries every pair of marks and shares nothing with the program.
import random
import ./debate { mistakes_in }
import ./paper

// Mark n is named "s{n}", and has paper "p{n}" to itself.
data Draft { kind: Text, words: Text, premises: List<Int>, targets: List<Int> }

const count = 7

fn draw_links(edit generator: random.Rng, size: Int) -> List<Int> {
  List.filled_by(size, _ => Int(generator.below(count)))
}

// Some marks start as copies of others, so that statements often have several names.
fn draw_drafts(edit generator: random.Rng) -> List<Draft> {
  var drafts = List<Draft>()
  for n in 0..count {
    var draft = Draft {
      kind: if generator.below(3) == 0 { "proposal" } else { "claim" },
      words: "Words{if generator.below(4) == 0 { "-" } else { " " }}{generator.below(3)}.",
      premises: draw_links(edit generator, generator.below(4) / 3),
      targets: draw_links(edit generator, generator.below(3)),
    }

    if n > 0 and generator.below(4) == 0 {
      draft = Draft { ..drafts[generator.below(n)], kind: draft.kind }
    }

    drafts.push(draft)
  }

  generator.shuffle(edit drafts)
  drafts
}

fn Draft.mark(self, n: Int) -> Text {
  links = @premises.map(m => " needs s{m}") + @targets.map(m => " against s{m}")
  "\{{@kind} s{n}{links.join("")}: {@words}}"
}

fn Draft.paper(self, n: Int) -> paper.Paper { paper.read("p{n}", "Author: Ane\n{@mark(n)}") }

// Gives the same number to marks that are repeats.
fn statements_of(drafts: [Draft]) -> List<Int> {
  var numbers = List.filled_by(count, n => Int(n))
  for _ in drafts {
    for i, a in drafts {
      for j, b in drafts {
        if a.words == b.words
            and a.targets.size > 0
            and Set.of(a.premises.map(m => numbers[m])) == Set.of(b.premises.map(m => numbers[m]))
            and Set.of(a.targets.map(m => numbers[m])) == Set.of(b.targets.map(m => numbers[m])) {
          numbers = numbers.map(each => if each == numbers[j] { numbers[i] } else { each })
        }
      }
    }
  }

  numbers
}

// Every line that would be true of the marks, of the two kinds.
fn true_lines(drafts: [Draft]) -> (List<Text>, List<Text>) {
  numbers = statements_of(drafts)
  var near = List<Text>(), merged = List<Text>()
  for i, a in drafts {
    for j, b in drafts {
      for target in a.targets.filter(m => b.targets.any(k => numbers[k] == numbers[m])) {
        if a.words == b.words and numbers[i] != numbers[j] {
          near.push(
            "p{i}:2: s{i} has the same words as s{j} at p{j}:2, and both are against s{target}; "
              + "repeat its links exactly, or reword it"
          )
        }

        if a.words != b.words and a.words.replace("-", " ") == b.words.replace("-", " ") {
          near.push(
            "p{i}:2: s{i} has the same letters and digits as s{j} at p{j}:2, "
              + "and both are against s{target}; copy the words exactly or reword them"
          )
        }
      }

      if i != j and a.kind == "proposal" and b.kind == "proposal" and numbers[i] == numbers[j] {
        merged.push(
          "p{i}:2: s{i} would become one proposal with s{j} at p{j}:2; use one name, or reword one"
        )
      }
    }
  }

  (near, merged)
}

test "each kind of mistake is reported exactly if it's there, in true lines, once for a mark" (
  seed: u64,
) {
  var generator = random.new(seed)
  drafts = draw_drafts(edit generator)
  var papers = List.filled_by(count, n => drafts[n].paper(n))
  reported = mistakes_in(papers)

  (near, merged) = true_lines(drafts)
  expect reported.all(line => near.has(line) or merged.has(line))
  for possible in [near, merged] {
    of_kind = reported.filter(line => possible.has(line))
    expect of_kind.is_empty() == possible.is_empty()
    for n in 0..count { expect of_kind.count(line => line.starts_with("p{n}:")) <= 1 }
  }

  generator.shuffle(edit papers)
  expect mistakes_in(papers) == reported
}

// A copy of mark n, perhaps with one thing changed.
fn draw_quotation(edit generator: random.Rng, drafts: [Draft], n: Int) -> Draft {
  other = drafts[generator.below(count)]
  match generator.below(5) {
    0 => Draft { ..drafts[n], words: other.words }
    1 => Draft { ..drafts[n], premises: other.premises }
    2 => Draft { ..drafts[n], targets: other.targets }
    3 => other
    else => drafts[n]
  }
}

test "a quotation is refused exactly when it differs from the mark of its name" (seed: u64) {
  var generator = random.new(seed), drafts = draw_drafts(edit generator)
  while true_lines(drafts) != ([], []) { drafts = draw_drafts(edit generator) }

  numbers = statements_of(drafts)
  var papers = List.filled_by(count, n => drafts[n].paper(n)), expected = List<Text>()
  for n in 0..count {
    quoted = draw_quotation(edit generator, drafts, n)
    papers.push(paper.read("q{n}", "Author: Jon\n> {quoted.mark(n)}"))
    original = drafts[n]
    has_original = original.words == quoted.words
      and Set.of(original.premises.map(m => numbers[m]))
        == Set.of(quoted.premises.map(m => numbers[m]))
      and Set.of(original.targets.map(m => numbers[m]))
        == Set.of(quoted.targets.map(m => numbers[m]))

    if not has_original {
      expected.push("q{n}:2: s{n} is quoted with other words or links")
    }
  }

  generator.shuffle(edit papers)
  expect mistakes_in(papers).map(line => "{line.cut_text(" than at ").0}") == expected
}

// Names s0 to s5 are those of three statements, with two each.
data Retraction { names: List<Int>, words: Int }

fn draw_retraction(edit generator: random.Rng) -> Retraction {
  names = List.filled_by(1 + generator.below(3), _ => Int(generator.below(6)))
  Retraction { names, words: generator.below(2) }
}

fn Retraction.mark(self) -> Text {
  "\{withdraw {@names.map(n => "s{n}").join(", ")}: Words {@words}.}"
}

fn Retraction.statements(self) -> Set<Int> { Set.of(@names.map(n => n % 3)) }

test "a quoted withdrawal is refused exactly when nobody withdrew just those, in those words" (
  seed: u64,
) {
  var generator = random.new(seed)
  own = List.filled_by(generator.below(5), _ => draw_retraction(edit generator))
  marks = List.filled_by(6, n => "\{objection s{n} against buy: Words {n % 3}.}")
    + own.map(each => each.mark())
  var papers: List<paper.Paper> = [
    paper.read("p", "Author: Ane\n\{proposal buy: Buy.}{marks.join("")}"),
  ]
  var expected = List<Text>()
  for n in 0..count {
    quoted = draw_retraction(edit generator)
    papers.push(paper.read("q{n}", "Author: Jon\n> {quoted.mark()}"))
    if not own.any(
      each => each.words == quoted.words and each.statements() == quoted.statements()
    ) {
      expected.push("q{n}:2: this withdrawal is quoted")
    }
  }

  generator.shuffle(edit papers)
  expect mistakes_in(papers).map(line => "{line.cut(',').0}") == expected
}
