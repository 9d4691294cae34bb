// Turns what the marks need and are against into links between statements.
part of debate

// The mark says that statement n has this link.
pub spec fn declares(mark: Mark, statements: [Statement], n: Int, link: Link) -> Bool {
  own = number_of(statements, mark.name)
  match link.role {
    :premise => own == n
      and any name in mark.premises { number_of(statements, name) == link.source }
    :objection => own == link.source
      and any name in mark.targets { number_of(statements, name) == n }
  }
}

pub spec fn are_declared(marks: [Mark], statements: [Statement], links: [List<Link>]) -> Bool {
  every n in 0..links.size {
    every link: Link {
      links[n].has(link) == any mark in marks { declares(mark, statements, n, link) }
    }
  }
}

// Turns "against" around into links of the target.
fn make_links(marks: [Mark], statements: [Statement], numbers: Numbers) -> List<List<Link>> {
  proved require are_numbers(statements, numbers)
  claim result.size == statements.size and are_declared(marks, statements, result)

  var found = List.filled(statements.size, List<Link>())
  for at, mark in marks {
    invariant found.size == statements.size and are_declared(marks[..at], statements, found)

    premises = mark.premises.map(name => numbers[name])
    targets = mark.targets.map(name => numbers[name])
    add_links(edit found, numbers[mark.name], premises, targets)
  }

  found.map(own => in_order(own))
}

fn add_links(edit found: List<List<Link>>, number: Size, premises: [Size], targets: [Size]) {
  claim found.size == old found.size and every n in 0..found.size {
    every link: Link {
      found[n].has(link)
        == ((old found)[n].has(link) or match link.role {
          :premise => n == number and premises.has(link.source)
          :objection => link.source == number and targets.has(Size(n))
        })
    }
  }

  for source in premises { found[number].push(Link { role: :premise, source }) }
  for target in targets {
    found[target].push(Link { role: :objection, source: number })
  }
}

fn in_order(links: [Link]) -> List<Link> {
  claim every link: Link { result.has(link) == links.has(link) }

  var sorted = links.sorted_by(link => (Int(link.role), link.source))
  sorted.dedup()
  sorted
}
