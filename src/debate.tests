import random
import ./samples { Sample }

fn papers_of(texts: [Str]) -> List<Paper> {
  List.filled_by(texts.size, at => paper.read("p{at}", "Author: Member {at}\n{texts[at]}"))
}

// The verdict on every name, including those of repeats.
fn verdicts_by_name(papers: [Paper]) -> Map<Text, Text> {
  debate = join(papers)
  var found = Map<Text, Text>()
  for number, statement in debate.statements {
    for mark in statement.marks { found[mark.name] = debate.verdicts[number].name }
  }

  found
}

fn outcome(texts: [Str]) -> Text {
  found = verdicts_by_name(papers_of(texts)) catch e {
    return e.mistakes.map(each => "{each.file}:{each.line}: {each.message}").join("\n")
  }

  found.map((name, verdict) => "{name} {verdict}").sorted().join(", ")
}

const proposal = `{proposal buy needs cheap: Buy it.} {claim cheap: It's cheap.}`
const objection = `{objection rust against cheap: It's rusty.}`
const rebuttal = `{rebuttal paint against rust: That's paint.}`

test "links cross from one paper to another" {
  expect outcome([proposal, objection]) == "buy defeated, cheap defeated, rust stands"
  expect outcome([rebuttal, proposal, objection])
    == "buy stands, cheap stands, paint stands, rust defeated"
}

test "an answered objection can't be revived under a new name" {
  expect outcome([proposal, objection, rebuttal, `{objection again against cheap: it's  RUSTY.}`])
    == "again defeated, buy stands, cheap stands, paint stands, rust defeated"
}

test "an answered objection can't be revived by how it's typed" {
  again = each(
    `{objection again against cheap: It’s rusty.}`,
    `{objection again against cheap: It's rusty}`,
    "\{objection again against cheap: It's rus\u{ad}ty.}",
    "\{objection again against cheap\u{200e}: It's rusty.}",
  )
  expect outcome([proposal, objection, rebuttal, again])
    == "again defeated, buy stands, cheap stands, paint stands, rust defeated"
}

test "the same words about different things are different statements" {
  expect outcome([
    `{claim a: It's cheap.} {claim b: It's cheap.}`,
    `{objection not-a against a: No.} {objection not-b against b: No.}`,
    `{rebuttal yes-a against not-a: Yes.}`,
  ]) == "a stands, b defeated, not-a defeated, not-b stands, yes-a stands"
}

test "a link to nothing is refused" {
  expect outcome([`{objection a needs b against c, c: x}`])
    == "p0:2: a refers to \"b\", which no paper marks\np0:2: a refers to \"c\", which no paper marks"
}

test "a name can't mean two things" {
  other =
    each(`{objection rust against cheap: It's old.}`, `{objection rust against buy: It's rusty.}`)
  expect outcome([proposal, objection, other])
    == "p2:2: rust is also marked at p1:2, with other words or links"
}

test "a repeat can't take over another statement's name, whichever paper sorts first" {
  quarrels = `
    {objection a against b: No.} {objection b against a: Yes.} {rebuttal r against a: Wrong.}
    {objection x against y: No.} {proposal y against x: Yes.}
    `
  repeat = `{objection x against b: No.}`
  expect outcome([quarrels]) == "a defeated, b stands, r stands, x in_dispute, y in_dispute"
  expect outcome([quarrels, repeat]) == "p1:2: x is also marked at p0:3, with other words or links"
  expect outcome([repeat, quarrels]) == "p1:3: x is also marked at p0:2, with other words or links"
}

test "a repeat may keep its name, and link to another name of the same statement" {
  again =
    `{objection again against cheap: It's rusty.} {rebuttal paint against again: That's paint.}`
  rest = "{proposal} {objection} {rebuttal}"
  expect outcome(each([again, rest], [rest, again]))
    == "again defeated, buy stands, cheap stands, paint stands, rust defeated"
}

test "a mark that can't be read stops everything" {
  expect outcome([proposal, `{objection rust against cheap}`, rebuttal])
    == "p1:2: a mark needs a colon before the author's words"
}

test "the verdicts on written papers match the model's" (sample: Sample) {
  found = verdicts_by_name(sample.papers())
  expect found.size == samples.count
  for n, verdict in sample.verdicts() { expect found["s{n}"] == verdict }
}

test "the order of the papers changes nothing" (sample: Sample, seed: u64) {
  var papers = sample.papers(), generator = random.new(seed)
  generator.shuffle(edit papers)
  (a, b) = (join(papers), join(sample.papers()))
  expect a.statements == b.statements and a.links == b.links and a.verdicts == b.verdicts
}

test "repeating objections changes no verdict" (
  sample: Sample,
  repeated: List<(samples.Number, Bool)>,
) {
  var text = "Author: Echo\n"
  for at, (n, is_renamed) in repeated {
    if sample.targets(n).is_empty() { continue }
    text.add(sample.mark(n, if is_renamed { "echo{at}" } else { "s{n}" }))
  }

  found = verdicts_by_name(sample.papers() + [paper.read("echo", text)])
  for n, verdict in sample.verdicts() { expect found["s{n}"] == verdict }
}
