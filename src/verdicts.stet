// Works out which statements stand, from the links between them alone. Statements are numbered
// from 0, and `links[n]` lists what statement n depends on.

pub type Verdict = stands | defeated | in_dispute
pub type Role = premise | objection

// Says that the statement `source` is a premise of, or an objection to, the one that has this link.
pub data Link { role: Role, source: Size }

// What a link does for the statement that has it.
pub type Effect = met | broken | open

pub table effect_of(role: Role, source: Verdict) -> Effect {
  _          | :in_dispute => :open
  :premise   | :stands     => :met
  :premise   | :defeated   => :broken
  :objection | :stands     => :broken
  :objection | :defeated   => :met
}

pub fn Link.effect(self, verdicts: [Verdict]) -> Effect { effect_of(@role, verdicts[@source]) }

pub spec fn is_closed(links: [List<Link>]) -> Bool {
  every own in links {
    every link in own { link.source < links.size }
  }
}

// The next two are the rule in the spec's words, so they don't share `effect_of` with the code.
pub spec fn allows(link: Link, verdicts: [Verdict]) -> Bool {
  link.source < verdicts.size
    and verdicts[link.source] == if link.role == :premise { Verdict.stands } else { :defeated }
}

pub spec fn defeats(link: Link, verdicts: [Verdict]) -> Bool {
  link.source < verdicts.size
    and verdicts[link.source] == if link.role == :premise { Verdict.defeated } else { :stands }
}

// A statement stands exactly when its premises stand and the objections to it are defeated. It's
// defeated exactly when a premise is defeated or an objection stands.
pub spec fn follows_rule(links: [List<Link>], verdicts: [Verdict]) -> Bool {
  verdicts.size == links.size and every n in 0..links.size {
    (verdicts[n] == :stands) == (every link in links[n] { allows(link, verdicts) })
      and (verdicts[n] == :defeated) == (any link in links[n] { defeats(link, verdicts) })
  }
}

// A link, with the statement that has it.
data Dependent { statement: Size, link: Link }

// Lists, for each statement, the links whose source it is.
fn dependents_of(links: [List<Link>]) -> List<List<Dependent>> {
  proved require is_closed(links)
  claim result.size == links.size
  claim every n in 0..links.size {
    every link in links[n] { result[link.source].has(Dependent { statement: n, link }) }
  }

  claim every n in 0..links.size {
    every each in result[n] {
      each.statement < links.size and each.link.source == n and links[each.statement].has(each.link)
    }
  }

  var dependents = List.filled(links.size, List<Dependent>())
  for statement, own in links {
    for link in own { dependents[link.source].push(Dependent { statement, link }) }
  }

  dependents
}

// A statement with no links stands, and the rest start in dispute. Each link is looked at once, and
// once more when its source is settled, so the time is in proportion to the number of links.
pub fn judge(links: [List<Link>]) -> List<Verdict> {
  require links.all(own => own.all(link => link.source < links.size))
  tested claim follows_rule(links, result)

  dependents = dependents_of(links)
  var verdicts = links.map(own => if own.is_empty() { Verdict.stands } else { :in_dispute })
  var met_count = List.filled(links.size, Size(0))  // How many of its first links are met.
  var pending = List<Dependent>()
  for group in dependents { pending.extend(group) }

  while pending.pop() is some(Dependent { statement, link }) {
    if verdicts[statement] != :in_dispute { continue }
    if link.effect(verdicts) == :broken {
      verdicts[statement] = :defeated
    } else {
      met_count[statement] = skip_met(links[statement], met_count[statement], verdicts)
      if met_count[statement] < links[statement].size { continue }
      verdicts[statement] = :stands
    }

    pending.extend(dependents[statement])
  }

  verdicts
}

// Returns the position of the first link from `start` on that isn't met, or else the size.
fn skip_met(own: [Link], start: Size, verdicts: [Verdict]) -> Size {
  var at = start
  while at < own.size and own[at].effect(verdicts) == :met { at += 1 }
  at
}
