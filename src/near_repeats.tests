// Marks that are nearly repeats, in their links or in their spelling.
import random
import unicode
import server/scenarios { CommandResult }
import ./characters { draw_char }
import ./commands { refused, run, signed }
import ./messages { nearly, respelled }
import ./samples

test "the same words against fewer or more statements are refused" {
  (original, again) = each(("buy, cheap", "buy"), ("buy", "cheap, buy"))
  expect outcome([
    proposal,
    "\{objection rust against {original}: It's rusty.} {rebuttal}",
    "\{objection again against {again}: It's rusty.}",
  ]) == nearly("p1:2: rust", "again at p2:2", "buy")
}

test "an objection that's copied with its premise, under new names, is refused" {
  answered = `{objection a needs b against buy: A.} {claim b: B.} {rebuttal r against b: R.}`
  expect outcome([proposal, answered, `{claim x needs y against buy: a} {claim y: B.}`])
    == nearly("p2:2: x", "a at p1:2", "buy")
}

test "a circle that's copied under new names is refused" {
  answered =
    `{objection a against buy, b: A.} {objection b against a: B.} {rebuttal r against a: R.}`
  copied = `{objection x against buy, y: A.} {objection y against x: B.}`
  expect outcome([proposal, answered, copied]) == nearly("p2:2: x", "a at p1:2", "buy")
}

test "a near repeat is refused whichever of a statement's names it's against" {
  objections = `{objection again against cheap: It's rusty.} {objection stain against buy: Stain.}`
  wider = `{rebuttal wider against stain, again: That's paint.}`
  expect outcome([proposal, objection, rebuttal, objections, wider])
    == nearly("p4:2: wider", "paint at p2:2", "again")
}

test "a mark gets one line, however many marks it nearly repeats" {
  expect outcome([
    `{claim p: P.} {claim q: Q.} {claim r: R.}`,
    `{objection a against p: No.}`,
    `{objection b against q: No.}`,
    `{objection c against q, p, r: No.}`,
    `{objection d against r: No.}`,
  ]) == nearly("p3:2: c", "b at p2:2", "q") + "\n" + nearly("p4:2: d", "c at p3:2", "r")
}

const buy_press = `{proposal buy: Buy the press.}`
const rent = `{proposal rent: Rent the press.}`
const rust = `{objection rust against buy: It's rusty.}`
const paint = `{rebuttal paint against rust: That is old paint.}`

test "a mark that's nearly a repeat gives no agenda" with scenarios {
  again = `{objection again against buy: It's rusty.}`
  fewer_targets = run([
    signed("Ane", [buy_press, rent, paint]),
    signed("Jon", [`{objection rust against buy, rent: It's rusty.}`]),
    signed("Miren", [again]),
  ])
  expect fewer_targets == refused(nearly("jon.txt:2: rust", "again at miren.txt:2", "buy"))

  copied_premise = run([
    signed("Ane", [
      buy_press,
      `{objection wrong against survey: That survey was of another press.}`,
    ]),
    signed("Jon", [
      `{claim survey: The survey found rust.}`,
      `{objection rust needs survey against buy: It's rusty.}`,
    ]),
    signed("Miren", [
      `{claim survey2: The survey found rust.}`,
      `{claim again needs survey2 against buy: it’s rusty}`,
    ]),
  ])
  expect copied_premise == refused(nearly("jon.txt:3: rust", "again at miren.txt:3", "buy"))

  copied_circle = run([
    signed("Ane", [
      buy_press,
      `{objection demand against glut: It will sell.}`,
      `{rebuttal orders against glut: We hold signed orders.}`,
    ]),
    signed("Jon", [`{objection glut against demand, buy: It won't sell.}`]),
    signed("Miren", [
      `{objection glut2 against demand2, buy: It won't sell.}`,
      `{objection demand2 against glut2: It will sell.}`,
    ]),
  ])
  expect copied_circle == refused(nearly("miren.txt:2: glut2", "glut at jon.txt:2", "buy"))

  renamed_target = run([
    signed("Ane", [buy_press, paint]),
    signed("Jon", [rust, `{objection stain against buy: It's stained.}`]),
    signed("Miren", [again, `{rebuttal coat against again, stain: That is old paint.}`]),
  ])
  expect renamed_target == refused(nearly("ane.txt:3: paint", "coat at miren.txt:3", "rust"))
}

test "an answered objection that's spelled another way gives no agenda" with scenarios {
  (first, second) = each(
    (`The "new" press is rusty.`, "The ‘new’ press is rusty."),
    ("Old -- and rusty.", "Old—and rusty."),
    ("It's second-hand.", "It's second-\nhand."),
    (`The "new" press is second-hand -- and rusty.`, "The ‘new’ press is second-\nhand—and rusty."),
    ("İlk ödeme çok ağır.", "ilk odeme cok agir."),
    ("ακριβό", "ΑΚΡΙΒΟ"),
    ("It costs 1.5 years of profit.", "It costs 15 years of profit."),
  )
  ran = run([
    signed("Ane", [buy_press, paint]),
    signed("Jon", ["\{objection rust against buy: {first}}"]),
    signed("Miren", ["\{objection again against buy: {second}}"]),
  ])
  expect ran == refused(respelled("jon.txt:2: rust", "again at miren.txt:2", "buy"))
}

test "a repeat stays one, and the same letters may be put against something else" with scenarios {
  ran = run([
    signed("Ane", [
      buy_press,
      `{proposal rent: Against all advice: let us rent one.}`,
      `{rebuttal loan against dear: The bank will lend it.}`,
    ]),
    signed("Jon", [`{objection dear against buy: The "new" press costs 1.5 years of profit.}`]),
    signed("Miren", [
      `{objection too-dear against buy: the “new” press costs 1.5 years of profit!}`,
      `{objection rental against rent: The “new” press costs 15 years of profit.}`,
    ]),
  ])
  expect ran == CommandResult {
    stdout: """
      AGENDA

      ane.txt: Ane, 3 marks
      jon.txt: Jon, 1 mark
      miren.txt: Miren, 2 marks
      Statements: 3 standing, 2 defeated, 0 in dispute


      PROPOSALS
      ---------

      buy (proposal): standing
        “Buy the press.”
        — Ane, ane.txt:2
        Objections: dear (defeated)
        No unanswered challenge.

      rent (proposal): defeated
        “Against all advice: let us rent one.”
        — Ane, ane.txt:3
        Objections: rental (standing)
        Unanswered challenges: rental
        Held up by: item 1


      OPEN DISAGREEMENTS
      ------------------

      1. Unanswered challenge to rent
         Holds up: rent

         rent (proposal): defeated
           “Against all advice: let us rent one.”
           — Ane, ane.txt:3
           Objections: rental (standing)

         rental (objection): standing
           “The “new” press costs 15 years of profit.”
           — Miren, miren.txt:3
           Against: rent


      OTHER STATEMENTS: DEFEATED
      --------------------------

      dear (objection): defeated
        “The "new" press costs 1.5 years of profit.”
        — Jon, jon.txt:2
        Also put as too-dear by Miren, miren.txt:2
        Against: buy
        Objections: loan (standing)


      OTHER STATEMENTS: STANDING
      --------------------------

      loan (rebuttal): standing
        “The bank will lend it.”
        — Ane, ane.txt:4
        Against: dear

      """,
  }
}

test "with one mark for each target, each objection needs its own answer" with scenarios {
  split = run([
    signed("Ane", [buy_press, rent, paint]),
    signed("Jon", [rust]),
    signed("Miren", [
      `{objection rusty against buy: It's rusty.}`,
      `{objection rust2 against rent: It's rusty.}`,
    ]),
  ])
  expect split == CommandResult {
    stdout: """
      AGENDA

      ane.txt: Ane, 3 marks
      jon.txt: Jon, 1 mark
      miren.txt: Miren, 2 marks
      Statements: 3 standing, 2 defeated, 0 in dispute


      PROPOSALS
      ---------

      buy (proposal): standing
        “Buy the press.”
        — Ane, ane.txt:2
        Objections: rust (defeated)
        No unanswered challenge.

      rent (proposal): defeated
        “Rent the press.”
        — Ane, ane.txt:3
        Objections: rust2 (standing)
        Unanswered challenges: rust2
        Held up by: item 1


      OPEN DISAGREEMENTS
      ------------------

      1. Unanswered challenge to rent
         Holds up: rent

         rent (proposal): defeated
           “Rent the press.”
           — Ane, ane.txt:3
           Objections: rust2 (standing)

         rust2 (objection): standing
           “It's rusty.”
           — Miren, miren.txt:3
           Against: rent


      OTHER STATEMENTS: DEFEATED
      --------------------------

      rust (objection): defeated
        “It's rusty.”
        — Jon, jon.txt:2
        Also put as rusty by Miren, miren.txt:2
        Against: buy
        Objections: paint (standing)


      OTHER STATEMENTS: STANDING
      --------------------------

      paint (rebuttal): standing
        “That is old paint.”
        — Ane, ane.txt:4
        Against: rust

      """,
  }
}

test "the same words, against a statement that faces them, are a repeat or are refused" (
  seed: u64,
  premises: List<samples.Number>,
  targets: List<samples.Number>,
) {
  sample = samples.tangled(seed)
  for n in samples.all() {
    shared_target = sample.targets(n).first() else continue
    for (needed, opposed) in [
      (premises, sample.targets(n)),
      (sample.premises(n), targets + [shared_target]),
    ] {
      links = needed.map(m => " needs s{m}") + opposed.map(m => " against s{m}")
      again = paper.read("echo", "Author: Echo\n\{claim again{links.join("")}: Words of {n}.}")
      is_repeat = Set.of(needed) == Set.of(sample.premises(n))
        and Set.of(opposed) == Set.of(sample.targets(n))
      if is_repeat {
        found = verdicts_by_name(sample.papers() + [again])
        for m, verdict in sample.verdicts() { expect found["s{m}"] == verdict }
      } else {
        expect verdicts_by_name(sample.papers() + [again]) fails Refused { mistakes: [_] }
      }
    }
  }
}

// Each row is one word, as three members might type it. Some rows differ only by a sign that
// changes the meaning, and so have the same letters and digits.
table Word  | letters: Str | typed: List<Text> {
  rusty     | "rusty"      | ["rusty", "RUSTY", "Rusty"]
  question  | "rusty"      | ["rusty?", "RUSTY?", "Rusty?"]
  it_is     | "its"        | ["it's", "it’s", "it‘s"]
  its       | "its"        | ["its", "Its", "ITS"]
  so_called | "new"        | [`"new"`, "“new”", "«new»"]
  new       | "new"        | ["new", "New", "NEW"]
  used      | "secondhand" | ["second-hand", "second\u{2010}hand", "second\u{2011}hand"]
  dash      | ""           | ["-", "–", "—"]
  pause     | "wellno"     | ["well...no", "well…no", "Well…No"]
  year      | "ano"        | ["año", "an\u{303}o", "AÑO"]
  plain_n   | "ano"        | ["ano", "Ano", "ANO"]
  whole     | "15"         | ["15", "15", "15"]
  decimal   | "15"         | ["1.5", "1.5", "1.5"]
  fraction  | "15"         | [".15", ".15", ".15"]
  negative  | "15"         | ["-15", "−15", "–15"]
  power     | "15"         | ["1⁵", "1⁵", "1⁵"]
}

const endings: List<Text> = ["", ".", "!", ",", ";", ":", "...", "…", " !", "。"]

fn draw_objection(name: Str, words: [Word], edit generator: random.Rng) -> Text {
  typed = words.map(word => word.typed[generator.below(3)]).join(" ")
  var mark = "\{"
  for c in "objection {name} against cheap: {typed}{endings[generator.below(endings.size)]}".chars {
    mark.push_char(c)
    if generator.below(8) == 0 {
      mark.push_char(draw_char("Default_Ignorable_Code_Point", edit generator))
    }
  }

  mark + "}"
}

test "an answer carries over exactly when the words are the same, however they're typed" (
  before: List<Word>,
  after: List<Word>,
  word: Word,
  seed: u64,
) {
  var generator = random.new(seed)
  original = draw_objection("rust", before + [word] + after, edit generator)
  for other in Word.all {
    again = draw_objection("again", before + [other] + after, edit generator)
    expect outcome([proposal, original, rebuttal, again])
      == if other == word {
        "again defeated, buy stands, cheap stands, paint stands, rust defeated"
      } else if other.letters == word.letters {
        respelled("p1:2: rust", "again at p3:2", "cheap")
      } else {
        "again stands, buy defeated, cheap defeated, paint stands, rust defeated"
      }
  }
}

// Each string has ways to type one letter, which Unicode doesn't all relate to one another.
const unrelated: List<Text> = ["iIİı", "lLłŁ", "oOøØ", "σςΣ", "οόΟὄ", "еёЕ", "اأإآ"]

// Every Latin, Greek or Cyrillic letter may be drawn, and any digit or letter without case.
fn draw_letter(edit generator: random.Rng) -> List<Text> {
  if generator.below(4) == 0 {
    return unrelated[generator.below(unrelated.size)].char_list().map(c => "{c}")
  }

  loop {
    c = draw_char(["Latin", "Greek", "Cyrillic", "Nd", "Lo"][generator.below(5)], edit generator)
    if unicode.is_letter(c) or unicode.is_digit(c) {
      return ["{c}", unicode.upper("{c}"), unicode.lower("{c}"), unicode.nfd("{c}")]
    }
  }
}

fn draw_spelling(letters: [List<Text>], edit generator: random.Rng) -> Text {
  var typed = "No"
  for ways in letters {
    typed.add(ways[generator.below(ways.size)])
    match generator.below(6) {
      0 => typed.push_char(draw_char("Punctuation", edit generator))
      1 => typed.push_char(draw_char("White_Space", edit generator))
      2 => typed.push_char(draw_char("Default_Ignorable_Code_Point", edit generator))
      3 => typed.add(
        ["\u{301}", "\u{308}", "\u{327}", "\u{5b8}", "\u{64e}", "\u{93c}"][generator.below(6)]
      )
      4 => typed.add(["´", "`", "ʼ", "ʻ", "−", "|", "ـ"][generator.below(7)])
      else => {}
    }
  }

  typed.replace(`{`, `\{`).replace(`}`, `\}`) + " "
}

test "other spacing, punctuation, case or accents never bring an answered objection back" (
  seed: u64,
) {
  var generator = random.new(seed)
  letters = List.filled_by(1 + generator.below(12), _ => draw_letter(edit generator))
  original = "\{objection rust against cheap: {draw_spelling(letters, edit generator)}}"
  again = "\{objection again against cheap: {draw_spelling(letters, edit generator)}}"
  expect [
    "again defeated, buy stands, cheap stands, paint stands, rust defeated",
    respelled("p1:2: rust", "again at p3:2", "cheap"),
  ].has(outcome([proposal, original, rebuttal, again]))
}

test "words with another letter or digit, in any script, are a new objection" {
  (first, second) = each(
    ("Too dear.", "Too dear too."),
    ("It costs 15.", "It costs 51."),
    ("It needs 9 m².", "It needs 9 m³."),
    ("It costs ½.", "It costs ¼."),
    ("ακριβό", "ακριβά"),
    ("太贵了", "太旧了"),
    ("काम है", "कम है"),
    ("かき", "かぎ"),
    ("비싸다", "비싼다"),
  )
  expect outcome([
    proposal,
    "\{objection rust against cheap: {first}} {rebuttal}",
    "\{objection again against cheap: {second}}",
  ]) == "again stands, buy defeated, cheap defeated, paint stands, rust defeated"
}
