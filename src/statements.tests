// Which marks are repeats, and so make one statement.
import ./samples { Sample }

test "an answered objection can't be revived under a new name" {
  expect outcome([proposal, objection, rebuttal, `{objection again against cheap: it's  RUSTY.}`])
    == "again defeated, buy stands, cheap stands, paint stands, rust defeated"
}

test "an answered objection can't be revived by how it's typed" {
  again = each(
    `{objection again against cheap: It’s rusty.}`,
    `{objection again against cheap: It's rusty}`,
    "\{objection again against cheap: It's rus\u{ad}ty.}",
    "\{objection again against cheap\u{200e}: It's rusty.}",
  )
  expect outcome([proposal, objection, rebuttal, again])
    == "again defeated, buy stands, cheap stands, paint stands, rust defeated"
}

test "the same words about different things are different statements" {
  expect outcome([
    `{claim a: It's cheap.} {claim b: It's cheap.}`,
    `{objection not-a against a: No.} {objection not-b against b: No.}`,
    `{rebuttal yes-a against not-a: Yes.}`,
  ]) == "a stands, b defeated, not-a defeated, not-b stands, yes-a stands"
}

test "repeating objections changes no verdict" (
  sample: Sample,
  repeated: List<(samples.Number, Bool)>,
) {
  var text = "Author: Echo\n"
  for at, (n, is_renamed) in repeated {
    if sample.targets(n).is_empty() { continue }
    text.add(sample.mark(n, if is_renamed { "echo{at}" } else { "s{n}" }))
  }

  // A proposal can only take a new name as another kind of mark.
  if text.contains("proposal echo") {
    expect join(sample.papers() + [paper.read("echo", text)]) fails Refused { .. }
    text = text.replace("proposal echo", "claim echo")
  }

  found = verdicts_by_name(sample.papers() + [paper.read("echo", text)])
  for n, verdict in sample.verdicts() { expect found["s{n}"] == verdict }
}
