import ./paper
import ./samples { Number, Sample, beyond }

// The statements are named a, b, c…, so their numbers are 0, 1, 2…
fn plan_for(marks: [Str]) -> Agenda {
  plan(debate.join([paper.read("p", "Author: Ane\n" + marks.join("\n"))]))
}

test "a challenge to a premise's premise is a challenge to the proposal" {
  agenda = plan_for([
    `{proposal a needs b: A} {claim b needs c: B} {claim c: C}`,
    `{objection d against c: D}`,
    `{objection e against a: E} {rebuttal f against e: F}`,
  ])
  expect agenda.outlooks
    == [Outlook { proposal: 0, challenges: [Challenge { objection: 3, target: 2 }], items: [0] }]
  expect agenda.items == [Item { topic: :unanswered(2, [3]), holds_up: [0] }]
}

test "a deadlock is one item, without what only waits on it" {
  agenda = plan_for([
    `{claim a against b: A} {claim b against a: B}`,
    `{claim c against d: C} {claim d against c: D}`,
    `{objection e needs c against f: E} {proposal f: F}`,
  ])
  expect agenda.outlooks
    == [Outlook { proposal: 5, challenges: [Challenge { objection: 4, target: 5 }], items: [0] }]
  expect agenda.items == [
    Item { topic: :deadlock([2, 3]), holds_up: [5] },
    Item { topic: :deadlock([0, 1]), holds_up: [] },
  ]
}

test "a proposal that rests on itself is held up, though nobody objects" {
  agenda = plan_for([`{proposal a needs b: A} {claim b needs a: B}`])
  expect agenda.outlooks == [Outlook { proposal: 0, challenges: [], items: [0] }]
}

test "nothing is challenged or held up through a withdrawn statement" {
  agenda = plan_for([
    `{proposal a needs b: A} {claim b needs c, d: B} {claim c: C} {claim d against e: D}`,
    `{objection e against d: E} {objection f against b: F} {withdraw b, c: No}`,
  ])
  expect agenda.outlooks == [Outlook { proposal: 0, challenges: [], items: [0] }]
  expect agenda.items == [
    Item { topic: :withdrawn(1), holds_up: [0] },
    Item { topic: :deadlock([3, 4]), holds_up: [] },
  ]
}

test "a withdrawn statement is no item if only an objection or a withdrawn proposal needs it" {
  agenda = plan_for([
    `{proposal a needs b: A} {claim b: B} {proposal c: C} {objection d needs b against c: D}`,
    `{withdraw a, b: No}`,
  ])
  expect agenda.items.is_empty()
  expect agenda.outlooks.all(outlook => outlook.challenges.is_empty() and outlook.items.is_empty())
}

test "a proposal's challenges are all the undefeated objections under it" (sample: Sample) {
  expected = sample.verdicts()
  agenda = plan(debate.join(sample.papers()))
  expect agenda.outlooks.map(outlook => Number(outlook.proposal))
    == samples.all().filter(n => sample.is_proposal(n))

  for outlook in agenda.outlooks {
    proposal = Number(outlook.proposal)
    under = beyond(proposal, n => sample.premises(n))
    var challenges = List<(Int, Int)>()
    for target in samples.all().filter(n => n == proposal or under.has(n)) {
      for objection in sample.objections(target) {
        if expected[objection] != "defeated" { challenges.push((target, objection)) }
      }
    }

    expect outlook.challenges.map(each => (Int(each.target), Int(each.objection))).sorted()
      == challenges
    expect outlook.items.is_empty() == (expected[proposal] == "stands")
  }
}

test "the items are the deadlocks, and the standing objections that hold up a proposal" (
  sample: Sample,
) {
  expected = sample.verdicts()
  waits_on = samples.all().map(n => {
    sample.premises(n).filter(m => expected[m] != "stands")
      + sample.objections(n).filter(m => expected[m] != "defeated")
  })

  disputes =
    samples.all().map(n => beyond(n, m => waits_on[m].filter(k => expected[k] == "in_dispute")))

  var items = List<Item>()
  for n in samples.all() {
    holds_up = samples.all()
      .filter(m => sample.is_proposal(m) and (m == n or beyond(m, k => waits_on[k]).has(n)))
      .map(m => Size(m))
    standing = sample.objections(n).filter(m => expected[m] == "stands").map(m => Size(m))
    if standing.size > 0 and holds_up.size > 0 {
      items.push(Item { topic: :unanswered(n, standing), holds_up })
    }

    members = samples.all().filter(m => disputes[n].has(m) and disputes[m].has(n)).map(m => Size(m))
    if members.size > 0 {
      items.push_unique(Item { topic: :deadlock(members), holds_up })
    }
  }

  agenda = plan(debate.join(sample.papers()))
  expect agenda.items.size == items.size and items.all(item => agenda.items.has(item))
  for outlook in agenda.outlooks {
    for at, item in agenda.items {
      expect outlook.items.has(at) == item.holds_up.has(outlook.proposal)
    }
  }
}
