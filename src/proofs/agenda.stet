// Why the searches of `plan` find what its claims say.
part of agenda

spec fn are_followed(joined: Debate, way: Way, followed: [List<Link>]) -> Bool {
  followed.size == joined.links.size and every n in 0..followed.size {
    every link: Link {
      followed[n].has(link) == (joined.links[n].has(link) and is_followed(joined, way, link))
    }
  }
}

spec fn is_step(joined: Debate, way: Way, from: Int, to: Int) -> Bool {
  0 <= from < joined.links.size
    and any link in joined.links[from] { link.source == to and is_followed(joined, way, link) }
}

// Each is the start, or a step from an earlier one.
spec fn is_search(joined: Debate, way: Way, start: Int, found: [Int]) -> Bool {
  every at in 0..found.size {
    found[at] == start or any earlier in 0..at { is_step(joined, way, found[earlier], found[at]) }
  }
}

proof fn search_leads_to(joined: Debate, way: Way, start: Int, found: [Int], at: Int) {
  require is_search(joined, way, start, found), 0 <= at < found.size
  claim leads_to(joined, way, start, found[at])
  decreases at

  prove every earlier in 0..at { leads_to(joined, way, start, found[earlier]) } by {
    search_leads_to(joined, way, start, found, earlier)
  }
}

spec fn region_where(joined: Debate, is_inside: fn(Int) -> Bool) -> Region {
  claim every n in result.statements { 0 <= n < joined.links.size and is_inside(n) }
  claim every n in 0..joined.links.size {
    if is_inside(n) { result.statements.has(n) }
  }

  Region { statements: range_list(0, joined.links.size).filter(n => is_inside(n)) }
}

proof fn premises_are_found(joined: Debate, unmet: [List<Link>], proposal: Size, targets: [Size]) {
  require are_followed(joined, :unmet, unmet), targets.has(proposal)
  require every n in targets {
    n < unmet.size and every link in unmet[n] {
      if link.role == :premise { targets.has(link.source) }
    }
  }

  require every at, source in targets {
    source == proposal
      or any earlier in 0..at { unmet[targets[earlier]].has(Link { role: :premise, source }) }
  }

  claim every n in targets { leads_to(joined, :premises, proposal, n) }
  claim every n: Size {
    if leads_to(joined, :premises, proposal, n) {
      targets.has(n) or joined.verdicts.get(n) == :stands
    }
  }

  found = targets.map(n => Int(n))
  prove is_search(joined, :premises, proposal, found)
  prove every at in 0..targets.size { leads_to(joined, :premises, proposal, targets[at]) } by {
    search_leads_to(joined, :premises, proposal, found, at)
  }

  region = region_where(
    joined,
    n => (any each in targets { each == n }) or joined.verdicts.get(n) == :stands,
  )
  prove region.statements.has(proposal) and has_no_exit(joined, :premises, region)
}

spec fn is_listed(unmet: [List<Link>], challenge: Challenge) -> Bool {
  challenge.target < unmet.size
    and unmet[challenge.target].has(Link { role: :objection, source: challenge.objection })
}

spec fn are_premises(links: [List<Link>], premises: [List<Size>]) -> Bool {
  premises.size == links.size and every n in 0..links.size {
    (every source in premises[n] { links[n].has(Link { role: :premise, source }) })
      and every link in links[n] {
        if link.role == :premise { premises[n].has(link.source) }
      }
  }
}
