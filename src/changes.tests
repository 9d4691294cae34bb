import ./report
import ./samples { Number, Sample, as_printed }

fn by_ane(file: Str, marks: Str) -> paper.Paper { paper.read(file, "Author: Ane\n{marks}") }

const heading = "\n\nCHANGES THIS ROUND\n------------------\n"

// Returns the lines of the section, and expects the rest of the agenda to be as it is without it.
fn changes_for(earlier: Str, later: Str) -> List<Text> {
  papers = [by_ane("earlier", earlier), by_ane("later", later)]
  joined = debate.join(papers)
  printed = report.write(papers, joined, between(debate.join(papers[..1]), joined))

  (before, some(rest)) = printed.cut_text(heading) else panic("the section is missing")
  (section, some(after)) = rest.cut_text("\n\nPROPOSALS\n") else panic("PROPOSALS comes next")
  expect "{before}\n\nPROPOSALS\n{after}" == report.write(papers, joined)
  section.lines().map(line => "{line}")
}

const rusty = `{proposal buy: Buy.} {objection rust against buy: Rusty.}`

test "a repeat isn't new, even if it renames its statement or proposes it" {
  repeat = each(`{claim again against buy: Rusty.}`, `{proposal worn against buy: Rusty.}`, rusty)
  expect changes_for(rusty, repeat) == ["None."]
}

test "a statement is named as it is in this round" {
  expect changes_for(rusty, `{proposal worn against buy: Rusty.} {claim a against rust: Paint.}`)
    == [
      "buy (proposal): was defeated, now standing",
      "worn (proposal): was standing, now defeated",
      "a (claim): new, standing",
    ]
}

test "a statement can be put and withdrawn in one round" {
  expect changes_for("", `{claim a: A.} {withdraw a: No.}`) == ["a (claim): new, withdrawn"]
}

fn withdrawals(numbers: [Number]) -> Text { numbers.map(n => "\{withdraw s{n}: No.}").join("") }

test "the changes are the differences between the model's verdicts" (
  seed: u64,
  first_new: Number,
  withdrawn_before: Number?,
  withdrawn_now: Number?,
  renamed: List<Number>,
) {
  // The earlier statements can't link to this round's.
  sample = Sample {
    declared: samples.tangled(seed).declared.filter(each => match each {
      :proposal(_) => true
      :needs(n, m) | :against(n, m) => n >= first_new or m < first_new
    }),
  }

  (earlier, later) = (samples.all()[..first_new], samples.all()[first_new..])
  gone_before = earlier.filter(n => withdrawn_before == n)
  gone_now = samples.all().filter(n => withdrawn_now == n)
  repeated = renamed.filter(n => sample.targets(n).size > 0 and not sample.is_proposal(n))

  was = Sample {
    declared: sample.declared.filter(each => not (each is :against(n, _) and n >= first_new)),
  }.verdicts(gone_before)

  now = sample.verdicts(gone_before + gone_now)

  var proposals = List<Text>(), others = List<Text>()
  for n in samples.all() {
    if n < first_new and was[n] == now[n] { continue }
    change = if n < first_new { "was {as_printed(was[n])}, now" } else { "new," }
    if sample.is_proposal(n) {
      proposals.push("s{n} (proposal): {change} {as_printed(now[n])}")
    } else {
      others.push(
        "{if repeated.has(n) { "e" } else { "s" }}{n} (claim): {change} {as_printed(now[n])}"
      )
    }
  }

  expected = proposals + others.sorted()
  expect changes_for(
    earlier.map(n => sample.mark(n, "s{n}")).join("") + withdrawals(gone_before),
    (later.map(n => sample.mark(n, "s{n}")) + repeated.map(n => sample.mark(n, "e{n}"))).join("")
      + withdrawals(gone_now),
  ) == if expected.is_empty() { ["None."] } else { expected }
}
