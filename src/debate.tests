import random
import unicode
import server/scenarios
import ./characters { draw_char }
import ./commands { refused, run, signed }
import ./drafts { draft_count, draw_drafts, true_lines }
import ./samples { Sample }

fn papers_of(texts: [Str]) -> List<Paper> {
  List.filled_by(texts.size, at => paper.read("p{at}", "Author: Member {at}\n{texts[at]}"))
}

// The verdict on every name, including those of repeats.
fn verdicts_by_name(papers: [Paper]) -> Map<Text, Text> {
  debate = join(papers)
  var found = Map<Text, Text>()
  for number, statement in debate.statements {
    for mark in statement.marks { found[mark.name] = debate.verdicts[number].name }
  }

  found
}

// A line for each mistake, as main would print it.
fn mistakes_in(papers: [Paper]) -> List<Text> {
  _ = join(papers) catch e {
    return e.mistakes.map(each => "{each.file}:{each.line}: {each.message}")
  }

  []
}

// The verdicts, or else the mistakes.
fn outcome(texts: [Str]) -> Text {
  papers = papers_of(texts)
  found = verdicts_by_name(papers) catch _ { return mistakes_in(papers).join("\n") }
  found.map((name, verdict) => "{name} {verdict}").sorted().join(", ")
}

const proposal = `{proposal buy needs cheap: Buy it.} {claim cheap: It's cheap.}`
const objection = `{objection rust against cheap: It's rusty.}`
const rebuttal = `{rebuttal paint against rust: That's paint.}`

test "links cross from one paper to another" {
  expect outcome([proposal, objection]) == "buy defeated, cheap defeated, rust stands"
  expect outcome([rebuttal, proposal, objection])
    == "buy stands, cheap stands, paint stands, rust defeated"
}

test "an answered objection can't be revived under a new name" {
  expect outcome([proposal, objection, rebuttal, `{objection again against cheap: it's  RUSTY.}`])
    == "again defeated, buy stands, cheap stands, paint stands, rust defeated"
}

test "an answered objection can't be revived by how it's typed" {
  again = each(
    `{objection again against cheap: It’s rusty.}`,
    `{objection again against cheap: It's rusty}`,
    "\{objection again against cheap: It's rus\u{ad}ty.}",
    "\{objection again against cheap\u{200e}: It's rusty.}",
  )
  expect outcome([proposal, objection, rebuttal, again])
    == "again defeated, buy stands, cheap stands, paint stands, rust defeated"
}

test "the same words about different things are different statements" {
  expect outcome([
    `{claim a: It's cheap.} {claim b: It's cheap.}`,
    `{objection not-a against a: No.} {objection not-b against b: No.}`,
    `{rebuttal yes-a against not-a: Yes.}`,
  ]) == "a stands, b defeated, not-a defeated, not-b stands, yes-a stands"
}

// The line for a mark that has the words of `other`, and shares `target` with it.
fn nearly(mark: Str, other: Str, target: Str) -> Text {
  "{mark} has the same words as {other}, and both are against {target}; "
    + "repeat its links exactly, or reword it"
}

// The same, for a mark that only has the letters and digits of `other`.
fn respelled(mark: Str, other: Str, target: Str) -> Text {
  "{mark} has the same letters and digits as {other}, and both are against {target}; "
    + "copy the words exactly or reword them"
}

test "the same words against fewer or more statements are refused" {
  (original, again) = each(("buy, cheap", "buy"), ("buy", "cheap, buy"))
  expect outcome([
    proposal,
    "\{objection rust against {original}: It's rusty.} {rebuttal}",
    "\{objection again against {again}: It's rusty.}",
  ]) == nearly("p1:2: rust", "again at p2:2", "buy")
}

test "an objection that's copied with its premise, under new names, is refused" {
  answered = `{objection a needs b against buy: A.} {claim b: B.} {rebuttal r against b: R.}`
  expect outcome([proposal, answered, `{claim x needs y against buy: a} {claim y: B.}`])
    == nearly("p2:2: x", "a at p1:2", "buy")
}

test "a circle that's copied under new names is refused" {
  answered =
    `{objection a against buy, b: A.} {objection b against a: B.} {rebuttal r against a: R.}`
  copied = `{objection x against buy, y: A.} {objection y against x: B.}`
  expect outcome([proposal, answered, copied]) == nearly("p2:2: x", "a at p1:2", "buy")
}

test "a near repeat is refused whichever of a statement's names it's against" {
  objections = `{objection again against cheap: It's rusty.} {objection stain against buy: Stain.}`
  wider = `{rebuttal wider against stain, again: That's paint.}`
  expect outcome([proposal, objection, rebuttal, objections, wider])
    == nearly("p4:2: wider", "paint at p2:2", "again")
}

test "a mark gets one line, however many marks it nearly repeats" {
  expect outcome([
    `{claim p: P.} {claim q: Q.} {claim r: R.}`,
    `{objection a against p: No.}`,
    `{objection b against q: No.}`,
    `{objection c against q, p, r: No.}`,
    `{objection d against r: No.}`,
  ]) == nearly("p3:2: c", "b at p2:2", "q") + "\n" + nearly("p4:2: d", "c at p3:2", "r")
}

test "a name can't be reused if its links only match by going round a circle" {
  circle = `{objection a against a: A.} {objection b against a: A.}`
  expect outcome([circle, `{objection a against b: A.}`])
    == "p1:2: a is also marked at p0:2, with other words or links"
}

// The line for a proposal that would become one statement with `other`.
fn merging(mark: Str, other: Str) -> Text {
  "{mark} would become one proposal with {other}; use one name, or reword one"
}

test "two proposals with the same words, against the same statement, are refused" {
  expect outcome([
    `{claim save: Save.} {proposal press against save: Buy it.}`,
    `{proposal van against save: Buy it.} {objection driver against van: Nobody drives.}`,
  ]) == merging("p1:2: van", "press at p0:2")
}

test "a mark can get a line for each of the two mistakes" {
  expect outcome([
    `{claim p: P.} {claim q: Q.} {objection a against p: Buy it.}`,
    `{proposal b against p, q: Buy it.}`,
    `{proposal c against q, p: Buy it.}`,
  ]).lines()
    == [
      nearly("p1:2: b", "a at p0:2", "p"),
      nearly("p2:2: c", "a at p0:2", "p"),
      merging("p2:2: c", "b at p1:2"),
    ]
}

test "those two wait until every mark is read, and no name is unknown or clashes" {
  both = `{proposal a against buy: A.} {proposal b against buy: A.} {claim c against buy, a: A.}`
  (other, mistake) = each(
    (`{claim d}`, "a mark needs a colon before the author's words"),
    (`{claim d needs e: D.}`, `d refers to "e", which no paper marks`),
    (`{claim cheap: It's dear.}`, "cheap is also marked at p0:2, with other words or links"),
  )
  expect outcome([proposal, both, other]) == "p2:2: {mistake}"
}

test "a link to nothing is refused" {
  expect outcome([`{objection a needs b against c, c: x}`])
    == "p0:2: a refers to \"b\", which no paper marks\np0:2: a refers to \"c\", which no paper marks"
}

test "a name can't mean two things" {
  other =
    each(`{objection rust against cheap: It's old.}`, `{objection rust against buy: It's rusty.}`)
  expect outcome([proposal, objection, other])
    == "p2:2: rust is also marked at p1:2, with other words or links"
}

test "two proposals with one name give no agenda" with scenarios {
  files = [
    signed("Ane", [`{proposal buy: Buy the press.}`]),
    signed("Jon", [`{proposal buy: Buy the van.}`]),
  ]

  expect run(files, "jon.txt ane.txt")
    == refused("jon.txt:2: buy is also marked at ane.txt:2, with other words or links")
}

test "a name with a Turkish i doesn't match itself in the other case" {
  expect outcome([`{claim Işık: A.} {claim b against ışık: B.}`])
    == `p0:2: b refers to "ışık", which no paper marks`
}

test "a repeat can't take over another statement's name, whichever paper sorts first" {
  quarrels = `
    {objection a against b: No.} {objection b against a: Yes.} {rebuttal r against a: Wrong.}
    {objection x against y: No.} {proposal y against x: Yes.}
    `
  repeat = `{objection x against b: No.}`
  expect outcome([quarrels]) == "a defeated, b stands, r stands, x in_dispute, y in_dispute"
  expect outcome([quarrels, repeat]) == "p1:2: x is also marked at p0:3, with other words or links"
  expect outcome([repeat, quarrels]) == "p1:3: x is also marked at p0:2, with other words or links"
}

test "a repeat may keep its name, and link to another name of the same statement" {
  again =
    `{objection again against cheap: It's rusty.} {rebuttal paint against again: That's paint.}`
  rest = "{proposal} {objection} {rebuttal}"
  expect outcome(each([again, rest], [rest, again]))
    == "again defeated, buy stands, cheap stands, paint stands, rust defeated"
}

test "a mark that can't be read stops everything" {
  expect outcome([proposal, `{objection rust against cheap}`, rebuttal])
    == "p1:2: a mark needs a colon before the author's words"
}

test "the verdicts on written papers match the model's" (sample: Sample) {
  found = verdicts_by_name(sample.papers())
  expect found.size == samples.count
  for n, verdict in sample.verdicts() { expect found["s{n}"] == verdict }
}

test "the order of the papers changes nothing" (sample: Sample, seed: u64) {
  var papers = sample.papers(), generator = random.new(seed)
  generator.shuffle(edit papers)
  (a, b) = (join(papers), join(sample.papers()))
  expect a.statements == b.statements and a.links == b.links and a.verdicts == b.verdicts
}

test "repeating objections changes no verdict" (
  sample: Sample,
  repeated: List<(samples.Number, Bool)>,
) {
  var text = "Author: Echo\n"
  for at, (n, is_renamed) in repeated {
    if sample.targets(n).is_empty() { continue }
    text.add(sample.mark(n, if is_renamed { "echo{at}" } else { "s{n}" }))
  }

  // A proposal can only take a new name as another kind of mark.
  if text.contains("proposal echo") {
    expect join(sample.papers() + [paper.read("echo", text)]) fails Refused { .. }
    text = text.replace("proposal echo", "claim echo")
  }

  found = verdicts_by_name(sample.papers() + [paper.read("echo", text)])
  for n, verdict in sample.verdicts() { expect found["s{n}"] == verdict }
}

test "the same words, against a statement that faces them, are a repeat or are refused" (
  seed: u64,
  premises: List<samples.Number>,
  targets: List<samples.Number>,
) {
  sample = samples.tangled(seed)
  for n in samples.all() {
    shared_target = sample.targets(n).first() else continue
    for (needed, opposed) in [
      (premises, sample.targets(n)),
      (sample.premises(n), targets + [shared_target]),
    ] {
      links = needed.map(m => " needs s{m}") + opposed.map(m => " against s{m}")
      again = paper.read("echo", "Author: Echo\n\{claim again{links.join("")}: Words of {n}.}")
      is_repeat = Set.of(needed) == Set.of(sample.premises(n))
        and Set.of(opposed) == Set.of(sample.targets(n))
      if is_repeat {
        found = verdicts_by_name(sample.papers() + [again])
        for m, verdict in sample.verdicts() { expect found["s{m}"] == verdict }
      } else {
        expect verdicts_by_name(sample.papers() + [again]) fails Refused { mistakes: [_] }
      }
    }
  }
}

// Each row is one word, as three members might type it. Some rows differ only by a sign that
// changes the meaning, and so have the same letters and digits.
table Word  | letters: Str | typed: List<Text> {
  rusty     | "rusty"      | ["rusty", "RUSTY", "Rusty"]
  question  | "rusty"      | ["rusty?", "RUSTY?", "Rusty?"]
  it_is     | "its"        | ["it's", "it’s", "it‘s"]
  its       | "its"        | ["its", "Its", "ITS"]
  so_called | "new"        | [`"new"`, "“new”", "«new»"]
  new       | "new"        | ["new", "New", "NEW"]
  used      | "secondhand" | ["second-hand", "second\u{2010}hand", "second\u{2011}hand"]
  dash      | ""           | ["-", "–", "—"]
  pause     | "wellno"     | ["well...no", "well…no", "Well…No"]
  year      | "ano"        | ["año", "an\u{303}o", "AÑO"]
  plain_n   | "ano"        | ["ano", "Ano", "ANO"]
  whole     | "15"         | ["15", "15", "15"]
  decimal   | "15"         | ["1.5", "1.5", "1.5"]
  fraction  | "15"         | [".15", ".15", ".15"]
  negative  | "15"         | ["-15", "−15", "–15"]
  power     | "15"         | ["1⁵", "1⁵", "1⁵"]
}

const endings: List<Text> = ["", ".", "!", ",", ";", ":", "...", "…", " !", "。"]

fn draw_objection(name: Str, words: [Word], edit generator: random.Rng) -> Text {
  typed = words.map(word => word.typed[generator.below(3)]).join(" ")
  var mark = "\{"
  for c in "objection {name} against cheap: {typed}{endings[generator.below(endings.size)]}".chars {
    mark.push_char(c)
    if generator.below(8) == 0 {
      mark.push_char(draw_char("Default_Ignorable_Code_Point", edit generator))
    }
  }

  mark + "}"
}

test "an answer carries over exactly when the words are the same, however they're typed" (
  before: List<Word>,
  after: List<Word>,
  word: Word,
  seed: u64,
) {
  var generator = random.new(seed)
  original = draw_objection("rust", before + [word] + after, edit generator)
  for other in Word.all {
    again = draw_objection("again", before + [other] + after, edit generator)
    expect outcome([proposal, original, rebuttal, again])
      == if other == word {
        "again defeated, buy stands, cheap stands, paint stands, rust defeated"
      } else if other.letters == word.letters {
        respelled("p1:2: rust", "again at p3:2", "cheap")
      } else {
        "again stands, buy defeated, cheap defeated, paint stands, rust defeated"
      }
  }
}

// Each string has ways to type one letter, which Unicode doesn't all relate to one another.
const unrelated: List<Text> = ["iIİı", "lLłŁ", "oOøØ", "σςΣ", "οόΟὄ", "еёЕ", "اأإآ"]

// Every Latin, Greek or Cyrillic letter may be drawn, and any digit or letter without case.
fn draw_letter(edit generator: random.Rng) -> List<Text> {
  if generator.below(4) == 0 {
    return unrelated[generator.below(unrelated.size)].char_list().map(c => "{c}")
  }

  loop {
    c = draw_char(["Latin", "Greek", "Cyrillic", "Nd", "Lo"][generator.below(5)], edit generator)
    if unicode.is_letter(c) or unicode.is_digit(c) {
      return ["{c}", unicode.upper("{c}"), unicode.lower("{c}"), unicode.nfd("{c}")]
    }
  }
}

fn draw_spelling(letters: [List<Text>], edit generator: random.Rng) -> Text {
  var typed = "No"
  for ways in letters {
    typed.add(ways[generator.below(ways.size)])
    match generator.below(6) {
      0 => typed.push_char(draw_char("Punctuation", edit generator))
      1 => typed.push_char(draw_char("White_Space", edit generator))
      2 => typed.push_char(draw_char("Default_Ignorable_Code_Point", edit generator))
      3 => typed.add(
        ["\u{301}", "\u{308}", "\u{327}", "\u{5b8}", "\u{64e}", "\u{93c}"][generator.below(6)]
      )
      4 => typed.add(["´", "`", "ʼ", "ʻ", "−", "|", "ـ"][generator.below(7)])
      else => {}
    }
  }

  typed.replace(`{`, `\{`).replace(`}`, `\}`) + " "
}

test "other spacing, punctuation, case or accents never bring an answered objection back" (
  seed: u64,
) {
  var generator = random.new(seed)
  letters = List.filled_by(1 + generator.below(12), _ => draw_letter(edit generator))
  original = "\{objection rust against cheap: {draw_spelling(letters, edit generator)}}"
  again = "\{objection again against cheap: {draw_spelling(letters, edit generator)}}"
  expect [
    "again defeated, buy stands, cheap stands, paint stands, rust defeated",
    respelled("p1:2: rust", "again at p3:2", "cheap"),
  ].has(outcome([proposal, original, rebuttal, again]))
}

test "words with another letter or digit, in any script, are a new objection" {
  (first, second) = each(
    ("Too dear.", "Too dear too."),
    ("It costs 15.", "It costs 51."),
    ("It needs 9 m².", "It needs 9 m³."),
    ("It costs ½.", "It costs ¼."),
    ("ακριβό", "ακριβά"),
    ("太贵了", "太旧了"),
    ("काम है", "कम है"),
    ("かき", "かぎ"),
    ("비싸다", "비싼다"),
  )
  expect outcome([
    proposal,
    "\{objection rust against cheap: {first}} {rebuttal}",
    "\{objection again against cheap: {second}}",
  ]) == "again stands, buy defeated, cheap defeated, paint stands, rust defeated"
}

test "each kind of mistake is reported exactly if it's there, in true lines, once for a mark" (
  seed: u64,
) {
  var generator = random.new(seed)
  drafts = draw_drafts(edit generator)
  var papers = List.filled_by(draft_count, n => drafts[n].paper(n))
  reported = mistakes_in(papers)

  (near, merged) = true_lines(drafts)
  expect reported.all(line => near.has(line) or merged.has(line))
  for possible in [near, merged] {
    of_kind = reported.filter(line => possible.has(line))
    expect of_kind.is_empty() == possible.is_empty()
    for n in 0..draft_count { expect of_kind.count(line => line.starts_with("p{n}:")) <= 1 }
  }

  generator.shuffle(edit papers)
  expect mistakes_in(papers) == reported
}
