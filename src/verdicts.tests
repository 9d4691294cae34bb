fn needs(source: Size) -> Link { Link { role: :premise, source } }
fn faces(source: Size) -> Link { Link { role: :objection, source } }

fn judge_links(links: [List<Link>]) -> List<Verdict> {
  judge(links, List.filled(links.size, false))
}

test "an objection defeats a claim until it's rebutted" {
  expect judge_links([]).is_empty()
  expect judge_links([[]]) == [:stands]
  expect judge_links([[faces(1)], []]) == [:defeated, :stands]
  expect judge_links([[faces(1)], [faces(2)], []]) == [:stands, :defeated, :stands]
}

test "a claim falls with its premise" {
  expect judge_links([[needs(1)], []]) == [:stands, :stands]
  expect judge_links([[needs(1)], [faces(2)], []]) == [:defeated, :defeated, :stands]
}

test "mutual objections stay in dispute until one is answered from outside" {
  expect judge_links([[faces(1)], [faces(0)], [needs(0)]])
    == [:in_dispute, :in_dispute, :in_dispute]
  expect judge_links([[faces(1)], [faces(0), faces(2)], []]) == [:stands, :defeated, :stands]
}

test "a circle settles nothing" {
  expect judge_links([[needs(0)]]) == [:in_dispute]
  expect judge_links([[faces(0)]]) == [:in_dispute]
  expect judge_links([[needs(1)], [needs(0)]]) == [:in_dispute, :in_dispute]
  expect judge_links([[faces(1)], [faces(2)], [faces(0)]])
    == [:in_dispute, :in_dispute, :in_dispute]
}

test "a withdrawn statement counts as defeated, whatever its own links" {
  expect judge([[faces(1)], [], [needs(1)]], [false, true, false])
    == [:stands, :withdrawn, :defeated]
  expect judge([[faces(1)], [faces(0)]], [false, true]) == [:stands, :withdrawn]
  expect judge([[needs(1), faces(2)], [], []], [true, false, false])
    == [:withdrawn, :stands, :stands]
}

// The slow way: apply the spec's sentence to every statement, as many times as there are
// statements.
fn judge_in_rounds(links: [List<Link>], is_withdrawn: [Bool] = []) -> List<Verdict> {
  var verdicts = List.filled(links.size, Verdict.in_dispute)
  for _ in links {
    verdicts = links.map(own => {
      premises = own.filter(link => link.role == :premise).map(link => verdicts[link.source])
      objections = own.filter(link => link.role == :objection).map(link => verdicts[link.source])
      if premises.all(each => each == :stands) and objections.all(each => each == :defeated) {
        Verdict.stands
      } else if premises.has(:defeated) or objections.has(:stands) {
        :defeated
      } else {
        :in_dispute
      }
    })

    for n, is_gone in is_withdrawn {
      if is_gone { verdicts[n] = :defeated }
    }
  }

  for n, is_gone in is_withdrawn {
    if is_gone { verdicts[n] = :withdrawn }
  }

  verdicts
}

test "every debate of three statements matches the slow way" {
  for choice in 0..1 << 18 {
    var links = List.filled(3, List<Link>())
    for bit in 0..18 {
      source = bit / 2 % 3
      if ((choice >> bit) & 1) == 1 {
        links[bit / 6].push(if bit % 2 == 0 { needs(source) } else { faces(source) })
      }
    }

    expect judge_links(links) == judge_in_rounds(links)
  }
}

type Small = Int where 0 <= it < 10

test "larger debates match the slow way" (
  drawn: List<(Small, Role, Small)>,
  withdrawn: List<Small>,
) {
  var links = List.filled(10, List<Link>())
  for (statement, role, source) in drawn { links[statement].push(Link { role, source }) }
  expect judge_links(links) == judge_in_rounds(links)

  is_withdrawn = List.filled_by(10, n => withdrawn.has(Small(n)))
  expect judge(links, is_withdrawn) == judge_in_rounds(links, is_withdrawn)
}
