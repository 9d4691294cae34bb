import random
import server/scenarios
import ./commands { refused, run, signed }
import ./drafts { draft_count, draw_drafts, true_lines }
import ./messages { merging, nearly }
import ./samples { Sample }

fn papers_of(texts: [Str]) -> List<Paper> {
  List.filled_by(texts.size, at => paper.read("p{at}", "Author: Member {at}\n{texts[at]}"))
}

// The verdict on every name, including those of repeats.
fn verdicts_by_name(papers: [Paper]) -> Map<Text, Text> {
  debate = join(papers)
  var found = Map<Text, Text>()
  for number, statement in debate.statements {
    for mark in statement.marks { found[mark.name] = debate.verdicts[number].name }
  }

  found
}

// A line for each mistake, as main would print it.
fn mistakes_in(papers: [Paper]) -> List<Text> {
  _ = join(papers) catch e {
    return e.mistakes.map(each => "{each.file}:{each.line}: {each.message}")
  }

  []
}

// The verdicts, or else the mistakes.
fn outcome(texts: [Str]) -> Text {
  papers = papers_of(texts)
  found = verdicts_by_name(papers) catch _ { return mistakes_in(papers).join("\n") }
  found.map((name, verdict) => "{name} {verdict}").sorted().join(", ")
}

const proposal = `{proposal buy needs cheap: Buy it.} {claim cheap: It's cheap.}`
const objection = `{objection rust against cheap: It's rusty.}`
const rebuttal = `{rebuttal paint against rust: That's paint.}`

test "links cross from one paper to another" {
  expect outcome([proposal, objection]) == "buy defeated, cheap defeated, rust stands"
  expect outcome([rebuttal, proposal, objection])
    == "buy stands, cheap stands, paint stands, rust defeated"
}

test "an answered objection can't be revived under a new name" {
  expect outcome([proposal, objection, rebuttal, `{objection again against cheap: it's  RUSTY.}`])
    == "again defeated, buy stands, cheap stands, paint stands, rust defeated"
}

test "an answered objection can't be revived by how it's typed" {
  again = each(
    `{objection again against cheap: It’s rusty.}`,
    `{objection again against cheap: It's rusty}`,
    "\{objection again against cheap: It's rus\u{ad}ty.}",
    "\{objection again against cheap\u{200e}: It's rusty.}",
  )
  expect outcome([proposal, objection, rebuttal, again])
    == "again defeated, buy stands, cheap stands, paint stands, rust defeated"
}

test "the same words about different things are different statements" {
  expect outcome([
    `{claim a: It's cheap.} {claim b: It's cheap.}`,
    `{objection not-a against a: No.} {objection not-b against b: No.}`,
    `{rebuttal yes-a against not-a: Yes.}`,
  ]) == "a stands, b defeated, not-a defeated, not-b stands, yes-a stands"
}

test "a name can't be reused if its links only match by going round a circle" {
  circle = `{objection a against a: A.} {objection b against a: A.}`
  expect outcome([circle, `{objection a against b: A.}`])
    == "p1:2: a is also marked at p0:2, with other words or links"
}

test "a mark can get a line for each of the two mistakes" {
  expect outcome([
    `{claim p: P.} {claim q: Q.} {objection a against p: Buy it.}`,
    `{proposal b against p, q: Buy it.}`,
    `{proposal c against q, p: Buy it.}`,
  ]).lines()
    == [
      nearly("p1:2: b", "a at p0:2", "p"),
      nearly("p2:2: c", "a at p0:2", "p"),
      merging("p2:2: c", "b at p1:2"),
    ]
}

test "those two wait until every mark is read, and no name is unknown or clashes" {
  both = `{proposal a against buy: A.} {proposal b against buy: A.} {claim c against buy, a: A.}`
  (other, mistake) = each(
    (`{claim d}`, "a mark needs a colon before the author's words"),
    (`{claim d needs e: D.}`, `d refers to "e", which no paper marks`),
    (`{claim cheap: It's dear.}`, "cheap is also marked at p0:2, with other words or links"),
  )
  expect outcome([proposal, both, other]) == "p2:2: {mistake}"
}

test "a link to nothing is refused" {
  expect outcome([`{objection a needs b against c, c: x}`])
    == "p0:2: a refers to \"b\", which no paper marks\np0:2: a refers to \"c\", which no paper marks"
}

test "a name can't mean two things" {
  other =
    each(`{objection rust against cheap: It's old.}`, `{objection rust against buy: It's rusty.}`)
  expect outcome([proposal, objection, other])
    == "p2:2: rust is also marked at p1:2, with other words or links"
}

test "two proposals with one name give no agenda" with scenarios {
  files = [
    signed("Ane", [`{proposal buy: Buy the press.}`]),
    signed("Jon", [`{proposal buy: Buy the van.}`]),
  ]

  expect run(files, "jon.txt ane.txt")
    == refused("jon.txt:2: buy is also marked at ane.txt:2, with other words or links")
}

test "a name with a Turkish i doesn't match itself in the other case" {
  expect outcome([`{claim Işık: A.} {claim b against ışık: B.}`])
    == `p0:2: b refers to "ışık", which no paper marks`
}

test "a repeat can't take over another statement's name, whichever paper sorts first" {
  quarrels = `
    {objection a against b: No.} {objection b against a: Yes.} {rebuttal r against a: Wrong.}
    {objection x against y: No.} {proposal y against x: Yes.}
    `
  repeat = `{objection x against b: No.}`
  expect outcome([quarrels]) == "a defeated, b stands, r stands, x in_dispute, y in_dispute"
  expect outcome([quarrels, repeat]) == "p1:2: x is also marked at p0:3, with other words or links"
  expect outcome([repeat, quarrels]) == "p1:3: x is also marked at p0:2, with other words or links"
}

test "a repeat may keep its name, and link to another name of the same statement" {
  again =
    `{objection again against cheap: It's rusty.} {rebuttal paint against again: That's paint.}`
  rest = "{proposal} {objection} {rebuttal}"
  expect outcome(each([again, rest], [rest, again]))
    == "again defeated, buy stands, cheap stands, paint stands, rust defeated"
}

test "a mark that can't be read stops everything" {
  expect outcome([proposal, `{objection rust against cheap}`, rebuttal])
    == "p1:2: a mark needs a colon before the author's words"
}

test "the verdicts on written papers match the model's" (sample: Sample) {
  found = verdicts_by_name(sample.papers())
  expect found.size == samples.count
  for n, verdict in sample.verdicts() { expect found["s{n}"] == verdict }
}

test "the order of the papers changes nothing" (sample: Sample, seed: u64) {
  var papers = sample.papers(), generator = random.new(seed)
  generator.shuffle(edit papers)
  (a, b) = (join(papers), join(sample.papers()))
  expect a.statements == b.statements and a.links == b.links and a.verdicts == b.verdicts
}

test "repeating objections changes no verdict" (
  sample: Sample,
  repeated: List<(samples.Number, Bool)>,
) {
  var text = "Author: Echo\n"
  for at, (n, is_renamed) in repeated {
    if sample.targets(n).is_empty() { continue }
    text.add(sample.mark(n, if is_renamed { "echo{at}" } else { "s{n}" }))
  }

  // A proposal can only take a new name as another kind of mark.
  if text.contains("proposal echo") {
    expect join(sample.papers() + [paper.read("echo", text)]) fails Refused { .. }
    text = text.replace("proposal echo", "claim echo")
  }

  found = verdicts_by_name(sample.papers() + [paper.read("echo", text)])
  for n, verdict in sample.verdicts() { expect found["s{n}"] == verdict }
}

test "each kind of mistake is reported exactly if it's there, in true lines, once for a mark" (
  seed: u64,
) {
  var generator = random.new(seed)
  drafts = draw_drafts(edit generator)
  var papers = List.filled_by(draft_count, n => drafts[n].paper(n))
  reported = mistakes_in(papers)

  (near, merged) = true_lines(drafts)
  expect reported.all(line => near.has(line) or merged.has(line))
  for possible in [near, merged] {
    of_kind = reported.filter(line => possible.has(line))
    expect of_kind.is_empty() == possible.is_empty()
    for n in 0..draft_count { expect of_kind.count(line => line.starts_with("p{n}:")) <= 1 }
  }

  generator.shuffle(edit papers)
  expect mistakes_in(papers) == reported
}
