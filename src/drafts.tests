// Generated marks that are often repeats, or nearly so, with a slow model of the mistakes that they
// make. The model follows README.md, tries every pair of marks and shares nothing with the program.
import random
import ./messages { merging, nearly, respelled }
import ./paper

// Mark n is named "s{n}", and has paper "p{n}" to itself.
pub data Draft { kind: Text, words: Text, premises: List<Int>, targets: List<Int> }

pub const draft_count = 7

fn draw_links(edit generator: random.Rng, size: Int) -> List<Int> {
  List.filled_by(size, _ => Int(generator.below(draft_count)))
}

// Some marks start as copies of others, so that statements often have several names.
pub fn draw_drafts(edit generator: random.Rng) -> List<Draft> {
  var drafts = List<Draft>()
  for n in 0..draft_count {
    var draft = Draft {
      kind: if generator.below(3) == 0 { "proposal" } else { "claim" },
      words: "Words{if generator.below(4) == 0 { "-" } else { " " }}{generator.below(3)}.",
      premises: draw_links(edit generator, generator.below(4) / 3),
      targets: draw_links(edit generator, generator.below(3)),
    }

    if n > 0 and generator.below(4) == 0 {
      draft = Draft { ..drafts[generator.below(n)], kind: draft.kind }
    }

    drafts.push(draft)
  }

  generator.shuffle(edit drafts)
  drafts
}

pub fn Draft.mark(self, n: Int) -> Text {
  links = @premises.map(m => " needs s{m}") + @targets.map(m => " against s{m}")
  "\{{@kind} s{n}{links.join("")}: {@words}}"
}

pub fn Draft.paper(self, n: Int) -> paper.Paper { paper.read("p{n}", "Author: Ane\n{@mark(n)}") }

// Gives the same number to marks that are repeats.
pub fn statements_of(drafts: [Draft]) -> List<Int> {
  var numbers = List.filled_by(draft_count, n => Int(n))
  for _ in drafts {
    for i, a in drafts {
      for j, b in drafts {
        if a.words == b.words
            and a.targets.size > 0
            and Set.of(a.premises.map(m => numbers[m])) == Set.of(b.premises.map(m => numbers[m]))
            and Set.of(a.targets.map(m => numbers[m])) == Set.of(b.targets.map(m => numbers[m])) {
          numbers = numbers.map(each => if each == numbers[j] { numbers[i] } else { each })
        }
      }
    }
  }

  numbers
}

// Every line that would be true of the marks, of the two kinds.
pub fn true_lines(drafts: [Draft]) -> (List<Text>, List<Text>) {
  numbers = statements_of(drafts)
  var near = List<Text>(), merged = List<Text>()
  for i, a in drafts {
    for j, b in drafts {
      (mark, other) = ("p{i}:2: s{i}", "s{j} at p{j}:2")
      for target in a.targets.filter(m => b.targets.any(k => numbers[k] == numbers[m])) {
        if a.words == b.words and numbers[i] != numbers[j] {
          near.push(nearly(mark, other, "s{target}"))
        }

        if a.words != b.words and a.words.replace("-", " ") == b.words.replace("-", " ") {
          near.push(respelled(mark, other, "s{target}"))
        }
      }

      if i != j and a.kind == "proposal" and b.kind == "proposal" and numbers[i] == numbers[j] {
        merged.push(merging(mark, other))
      }
    }
  }

  (near, merged)
}
