fn needs(source: Size) -> Link { Link { role: :premise, source } }
fn faces(source: Size) -> Link { Link { role: :objection, source } }

test "an objection defeats a claim until it's rebutted" {
  expect judge([]).is_empty()
  expect judge([[]]) == [:stands]
  expect judge([[faces(1)], []]) == [:defeated, :stands]
  expect judge([[faces(1)], [faces(2)], []]) == [:stands, :defeated, :stands]
}

test "a claim falls with its premise" {
  expect judge([[needs(1)], []]) == [:stands, :stands]
  expect judge([[needs(1)], [faces(2)], []]) == [:defeated, :defeated, :stands]
}

test "mutual objections stay in dispute until one is answered from outside" {
  expect judge([[faces(1)], [faces(0)], [needs(0)]]) == [:in_dispute, :in_dispute, :in_dispute]
  expect judge([[faces(1)], [faces(0), faces(2)], []]) == [:stands, :defeated, :stands]
}

test "a circle settles nothing" {
  expect judge([[needs(0)]]) == [:in_dispute]
  expect judge([[faces(0)]]) == [:in_dispute]
  expect judge([[needs(1)], [needs(0)]]) == [:in_dispute, :in_dispute]
  expect judge([[faces(1)], [faces(2)], [faces(0)]]) == [:in_dispute, :in_dispute, :in_dispute]
}

// The slow way: apply the spec's sentence to every statement, as many times as there are
// statements.
fn judge_in_rounds(links: [List<Link>]) -> List<Verdict> {
  var verdicts = List.filled(links.size, Verdict.in_dispute)
  for _ in links {
    verdicts = links.map(own => {
      premises = own.filter(link => link.role == :premise).map(link => verdicts[link.source])
      objections = own.filter(link => link.role == :objection).map(link => verdicts[link.source])
      if premises.all(each => each == :stands) and objections.all(each => each == :defeated) {
        Verdict.stands
      } else if premises.has(:defeated) or objections.has(:stands) {
        :defeated
      } else {
        :in_dispute
      }
    })
  }

  verdicts
}

test "every debate of three statements matches the slow way" {
  for choice in 0..1 << 18 {
    var links = List.filled(3, List<Link>())
    for bit in 0..18 {
      source = bit / 2 % 3
      if ((choice >> bit) & 1) == 1 {
        links[bit / 6].push(if bit % 2 == 0 { needs(source) } else { faces(source) })
      }
    }

    expect judge(links) == judge_in_rounds(links)
  }
}

type Small = Int where 0 <= it < 10

test "larger debates match the slow way" (drawn: List<(Small, Role, Small)>) {
  var links = List.filled(10, List<Link>())
  for (statement, role, source) in drawn { links[statement].push(Link { role, source }) }
  expect judge(links) == judge_in_rounds(links)
}
