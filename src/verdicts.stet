// Works out which statements stand, from the links between them and which are withdrawn. Statements
// are numbered from 0, and `links[n]` lists what statement n depends on.

pub type Verdict = stands | defeated | in_dispute | withdrawn
pub type Role = premise | objection

// Says that the statement `source` is a premise of, or an objection to, the one that has this link.
pub data Link { role: Role, source: Size }

// What a link does for the statement that has it.
pub type Effect = met | broken | open

pub table effect_of(role: Role, source: Verdict) -> Effect {
  _          | :in_dispute             => :open
  :premise   | :stands                 => :met
  :premise   | :defeated or :withdrawn => :broken
  :objection | :stands                 => :broken
  :objection | :defeated or :withdrawn => :met
}

pub fn Link.effect(self, verdicts: [Verdict]) -> Effect { effect_of(@role, verdicts[@source]) }

pub spec fn is_closed(links: [List<Link>]) -> Bool {
  every own in links {
    every link in own { link.source < links.size }
  }
}

pub spec fn counts_as_defeated(verdict: Verdict?) -> Bool {
  verdict == :defeated or verdict == :withdrawn
}

// The next two are the rule in the spec's words, so they don't share `effect_of` with the code.
pub spec fn allows(link: Link, verdicts: [Verdict]) -> Bool {
  link.source < verdicts.size
    and if link.role == :premise {
      verdicts[link.source] == :stands
    } else {
      counts_as_defeated(verdicts[link.source])
    }
}

pub spec fn defeats(link: Link, verdicts: [Verdict]) -> Bool {
  link.source < verdicts.size
    and if link.role == :premise {
      counts_as_defeated(verdicts[link.source])
    } else {
      verdicts[link.source] == :stands
    }
}

// Unless it's withdrawn, a statement stands exactly when its premises stand and the objections to
// it are defeated. It's defeated exactly when a premise is defeated or an objection stands.
pub spec fn follows_rule(links: [List<Link>], verdicts: [Verdict]) -> Bool {
  verdicts.size == links.size and every n in 0..links.size {
    if verdicts[n] != :withdrawn {
      (verdicts[n] == :stands) == (every link in links[n] { allows(link, verdicts) })
        and (verdicts[n] == :defeated) == (any link in links[n] { defeats(link, verdicts) })
    }
  }
}

// The step at which each statement was settled.
pub spec data History { steps: List<Int> }

// Each verdict rests on verdicts that were reached at earlier steps, so none justifies itself.
pub spec fn is_grounded(links: [List<Link>], verdicts: [Verdict], steps: [Int]) -> Bool {
  verdicts.size == links.size and steps.size == links.size and every n in 0..links.size {
    steps[n] >= 0
      and (if verdicts[n] == :stands {
        every link in links[n] { allows(link, verdicts) and steps[link.source] < steps[n] }
      })
      and (if verdicts[n] == :defeated {
        any link in links[n] { defeats(link, verdicts) and steps[link.source] < steps[n] }
      })
  }
}

// A link, with the statement that has it.
data Dependent { statement: Size, link: Link }

// Lists, for each statement, the links whose source it is.
fn dependents_of(links: [List<Link>]) -> List<List<Dependent>> {
  proved require is_closed(links)
  claim result.size == links.size
  claim every n in 0..links.size {
    every link in links[n] { result[link.source].has(Dependent { statement: n, link }) }
  }

  claim every n in 0..links.size {
    every each in result[n] {
      each.statement < links.size and each.link.source == n and links[each.statement].has(each.link)
    }
  }

  var dependents = List.filled(links.size, List<Dependent>())
  for statement, own in links {
    for link in own { dependents[link.source].push(Dependent { statement, link }) }
  }

  dependents
}

table first_verdict(is_withdrawn: Bool, has_links: Bool) -> Verdict {
  true  | _     => :withdrawn
  false | false => :stands
  false | true  => :in_dispute
}

// Each link is looked at once, and once more when its source is settled, so the time is in
// proportion to the number of links.
pub fn judge(links: [List<Link>], is_withdrawn: [Bool]) -> List<Verdict> {
  require links.all(own => own.all(link => link.source < links.size))
  require is_withdrawn.size == links.size
  claim every n in 0..links.size { (result[n] == :withdrawn) == is_withdrawn[n] }
  claim follows_rule(links, result)
  claim any history: History { is_grounded(links, result, history.steps) }
  claim terminates
  claim never panics

  dependents = dependents_of(links)
  var verdicts = List.filled_by(links.size, n => first_verdict(is_withdrawn[n], links[n].size > 0))
  var met_count = List.filled(links.size, Size(0))  // How many of its first links are met.
  var pending = List<Dependent>()
  for source, group in dependents {
    invariant every n in 0..source {
      every each in dependents[n] { pending.has(each) }
    }

    pending.extend(group)
  }

  spec var steps = List.filled(links.size, 0), step = 1
  while pending.pop() is some(Dependent { statement, link }) {
    decreases (verdicts.count(verdict => verdict == :in_dispute), pending.size)
    invariant is_grounded(links, verdicts, steps) and met_count.size == links.size
    invariant every earlier in steps { earlier < step }
    invariant are_real(links, pending)
    invariant every n in 0..links.size {
      if verdicts[n] == :in_dispute { is_watched(n, links[n], met_count[n], verdicts, pending) }
    }

    if verdicts[statement] != :in_dispute { continue }
    if link.effect(verdicts) == :broken {
      verdicts[statement] = :defeated
    } else {
      met_count[statement] = skip_met(links[statement], met_count[statement], verdicts)
      if met_count[statement] < links[statement].size { continue }
      verdicts[statement] = :stands
    }

    pending.extend(dependents[statement])
    spec steps[statement] = step
    spec step += 1
  }

  verdicts
}

spec fn are_real(links: [List<Link>], pending: [Dependent]) -> Bool {
  every each in pending {
    each.statement < links.size and links[each.statement].has(each.link)
  }
}

// Any link that could settle the statement now is waiting to be looked at.
spec fn is_watched(
  statement: Size,
  own: [Link],
  met_count: Size,
  verdicts: [Verdict],
  pending: [Dependent],
) -> Bool {
  met_count < own.size
    and (every at in 0..met_count { allows(own[at], verdicts) })
    and (if allows(own[met_count], verdicts) {
      pending.has(Dependent { statement, link: own[met_count] })
    })
    and (every link in own {
      if defeats(link, verdicts) { pending.has(Dependent { statement, link }) }
    })
}

// Returns the position of the first link from `start` on that isn't met, or else the size.
fn skip_met(own: [Link], start: Size, verdicts: [Verdict]) -> Size {
  proved require start <= own.size and every link in own { link.source < verdicts.size }
  claim start <= result <= own.size and every at in start..result { allows(own[at], verdicts) }
  claim if result < own.size { not allows(own[result], verdicts) }

  var at = start
  while at < own.size and own[at].effect(verdicts) == :met { at += 1 }
  at
}
