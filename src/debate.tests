// The joining as a whole. The tests of debate's other parts can use this file's helpers too.
import random
import ./drafts { draft_count, draw_drafts, true_lines }
import ./messages { merging, nearly }
import ./samples { Sample }

fn papers_of(texts: [Str]) -> List<Paper> {
  List.filled_by(texts.size, at => paper.read("p{at}", "Author: Member {at}\n{texts[at]}"))
}

// The verdict on every name, including those of repeats.
fn verdicts_by_name(papers: [Paper]) -> Map<Text, Text> {
  debate = join(papers)
  var found = Map<Text, Text>()
  for number, statement in debate.statements {
    for mark in statement.marks { found[mark.name] = debate.verdicts[number].name }
  }

  found
}

// A line for each mistake, as main would print it.
fn mistakes_in(papers: [Paper]) -> List<Text> {
  _ = join(papers) catch e {
    return e.mistakes.map(each => "{each.file}:{each.line}: {each.message}")
  }

  []
}

// The verdicts, or else the mistakes.
fn outcome(texts: [Str]) -> Text {
  papers = papers_of(texts)
  found = verdicts_by_name(papers) catch _ { return mistakes_in(papers).join("\n") }
  found.map((name, verdict) => "{name} {verdict}").sorted().join(", ")
}

const proposal = `{proposal buy needs cheap: Buy it.} {claim cheap: It's cheap.}`
const objection = `{objection rust against cheap: It's rusty.}`
const rebuttal = `{rebuttal paint against rust: That's paint.}`

test "links cross from one paper to another" {
  expect outcome([proposal, objection]) == "buy defeated, cheap defeated, rust stands"
  expect outcome([rebuttal, proposal, objection])
    == "buy stands, cheap stands, paint stands, rust defeated"
}

test "a mark can get a line as a near repeat, and another as a merged proposal" {
  expect outcome([
    `{claim p: P.} {claim q: Q.} {objection a against p: Buy it.}`,
    `{proposal b against p, q: Buy it.}`,
    `{proposal c against q, p: Buy it.}`,
  ]).lines()
    == [
      nearly("p1:2: b", "a at p0:2", "p"),
      nearly("p2:2: c", "a at p0:2", "p"),
      merging("p2:2: c", "b at p1:2"),
    ]
}

test "those two mistakes wait until every mark is read, and no name is unknown or clashes" {
  both = `{proposal a against buy: A.} {proposal b against buy: A.} {claim c against buy, a: A.}`
  (other, mistake) = each(
    (`{claim d}`, "a mark needs a colon before the author's words"),
    (`{claim d needs e: D.}`, `d refers to "e", which no paper marks`),
    (`{claim cheap: It's dear.}`, "cheap is also marked at p0:2, with other words or links"),
  )
  expect outcome([proposal, both, other]) == "p2:2: {mistake}"
}

test "a mark that can't be read stops everything" {
  expect outcome([proposal, `{objection rust against cheap}`, rebuttal])
    == "p1:2: a mark needs a colon before the author's words"
}

test "the verdicts on written papers match the model's" (sample: Sample) {
  found = verdicts_by_name(sample.papers())
  expect found.size == samples.count
  for n, verdict in sample.verdicts() { expect found["s{n}"] == verdict }
}

test "the order of the papers changes nothing" (sample: Sample, seed: u64) {
  var papers = sample.papers(), generator = random.new(seed)
  generator.shuffle(edit papers)
  (a, b) = (join(papers), join(sample.papers()))
  expect a.statements == b.statements and a.links == b.links and a.verdicts == b.verdicts
}

test "each kind of mistake is reported exactly if it's there, in true lines, once for a mark" (
  seed: u64,
) {
  var generator = random.new(seed)
  drafts = draw_drafts(edit generator)
  var papers = List.filled_by(draft_count, n => drafts[n].paper(n))
  reported = mistakes_in(papers)

  (near, merged) = true_lines(drafts)
  expect reported.all(line => near.has(line) or merged.has(line))
  for possible in [near, merged] {
    of_kind = reported.filter(line => possible.has(line))
    expect of_kind.is_empty() == possible.is_empty()
    for n in 0..draft_count { expect of_kind.count(line => line.starts_with("p{n}:")) <= 1 }
  }

  generator.shuffle(edit papers)
  expect mistakes_in(papers) == reported
}
