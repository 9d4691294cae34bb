// Names that are unknown, or are marked more than once.
import server/scenarios
import ./commands { refused, run, signed }

test "a link to nothing is refused" {
  expect outcome([`{objection a needs b against c, c: x}`])
    == "p0:2: a refers to \"b\", which no paper marks\np0:2: a refers to \"c\", which no paper marks"
}

test "a name with a Turkish i doesn't match itself in the other case" {
  expect outcome([`{claim Işık: A.} {claim b against ışık: B.}`])
    == `p0:2: b refers to "ışık", which no paper marks`
}

test "a name can't mean two things" {
  other =
    each(`{objection rust against cheap: It's old.}`, `{objection rust against buy: It's rusty.}`)
  expect outcome([proposal, objection, other])
    == "p2:2: rust is also marked at p1:2, with other words or links"
}

test "two proposals with one name give no agenda" with scenarios {
  files = [
    signed("Ane", [`{proposal buy: Buy the press.}`]),
    signed("Jon", [`{proposal buy: Buy the van.}`]),
  ]

  expect run(files, "jon.txt ane.txt")
    == refused("jon.txt:2: buy is also marked at ane.txt:2, with other words or links")
}

test "a name can't be reused if its links only match by going round a circle" {
  circle = `{objection a against a: A.} {objection b against a: A.}`
  expect outcome([circle, `{objection a against b: A.}`])
    == "p1:2: a is also marked at p0:2, with other words or links"
}

test "a repeat can't take over another statement's name, whichever paper sorts first" {
  quarrels = `
    {objection a against b: No.} {objection b against a: Yes.} {rebuttal r against a: Wrong.}
    {objection x against y: No.} {proposal y against x: Yes.}
    `
  repeat = `{objection x against b: No.}`
  expect outcome([quarrels]) == "a defeated, b stands, r stands, x in_dispute, y in_dispute"
  expect outcome([quarrels, repeat]) == "p1:2: x is also marked at p0:3, with other words or links"
  expect outcome([repeat, quarrels]) == "p1:3: x is also marked at p0:2, with other words or links"
}

test "a repeat may keep its name, and link to another name of the same statement" {
  again =
    `{objection again against cheap: It's rusty.} {rebuttal paint against again: That's paint.}`
  rest = "{proposal} {objection} {rebuttal}"
  expect outcome(each([again, rest], [rest, again]))
    == "again defeated, buy stands, cheap stands, paint stands, rust defeated"
}
