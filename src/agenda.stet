// Works out what the meeting has to discuss, and what holds up each proposal. Statements go by
// their numbers in the debate.
part proofs/agenda

import graph { Graph }
import ./debate { Debate }
import ./verdicts { Link, allows }

pub type Topic =
  | unanswered(target: Size, objections: List<Size>)  // These stand, and so defeat the target.
  | deadlock(members: List<Size>)                     // Each waits, through the others, on itself.

pub data Item { topic: Topic, holds_up: List<Size> }

// An objection that isn't defeated, to a proposal or to a premise under it.
pub data Challenge { objection: Size, target: Size }

// `items` has positions in the agenda's list.
pub data Outlook { proposal: Size, challenges: List<Challenge>, items: List<Size> }

pub data Agenda { outlooks: List<Outlook>, items: List<Item> }

// Which links to follow: all premises, all that keep a statement from standing, or all that are in
// dispute.
pub spec type Way = premises | unmet | disputed

pub spec fn is_followed(joined: Debate, way: Way, link: Link) -> Bool {
  match way {
    :premises => link.role == :premise
    :unmet => not allows(link, joined.verdicts)
    :disputed => joined.verdicts.get(link.source) == :in_dispute
  }
}

pub spec data Region { statements: List<Int> }

pub spec fn has_no_exit(joined: Debate, way: Way, region: Region) -> Bool {
  every n in 0..joined.links.size {
    every link in joined.links[n] {
      if region.statements.has(n) and is_followed(joined, way, link) {
        region.statements.has(link.source)
      }
    }
  }
}

// Such links lead from `from` to `to`, in any number of steps or none.
pub spec fn leads_to(joined: Debate, way: Way, from: Int, to: Int) -> Bool {
  every region: Region {
    if region.statements.has(from) and has_no_exit(joined, way, region) {
      region.statements.has(to)
    }
  }
}

pub spec fn is_proposal(joined: Debate, n: Int) -> Bool {
  joined.statements.get(n) is some(statement)
    and any mark in statement.marks { mark.kind == :proposal }
}

pub spec fn is_objection(joined: Debate, objection: Size, target: Int) -> Bool {
  joined.links.get(target) is some(own) and own.has(Link { role: :objection, source: objection })
}

pub spec fn are_challenges(joined: Debate, proposal: Size, challenges: [Challenge]) -> Bool {
  every each: Challenge {
    challenges.has(each)
      == (leads_to(joined, :premises, proposal, each.target)
        and is_objection(joined, each.objection, each.target)
        and joined.verdicts.get(each.objection) != :defeated)
  }
}

pub fn plan(joined: Debate) -> Agenda {
  // Every proposal is listed, with all its unanswered challenges and no others.
  claim every n: Size {
    is_proposal(joined, n) == any outlook in result.outlooks { outlook.proposal == n }
  }

  claim every outlook in result.outlooks {
    are_challenges(joined, outlook.proposal, outlook.challenges)
  }

  unmet = unmet_links(joined)
  proposals = find_proposals(joined)
  items = find_items(joined, unmet, proposals)

  unmet_premises = premises_in(unmet)
  held_by = items_by_proposal(items, joined.statements.size)
  outlooks = proposals.map(proposal => Outlook {
    proposal,
    challenges: challenges_to(joined, unmet, unmet_premises, proposal),
    items: held_by[proposal],
  })

  Agenda { outlooks, items }
}

fn unmet_links(joined: Debate) -> List<List<Link>> {
  claim are_followed(joined, :unmet, result)

  joined.links.map(own => own.filter(link => link.effect(joined.verdicts) != :met))
}

fn find_proposals(joined: Debate) -> List<Size> {
  claim every n: Size { result.has(n) == is_proposal(joined, n) }

  List
    .filled_by(joined.statements.size, n => Size(n))
    .filter(n => joined.statements[n].is_proposal())
}

fn items_by_proposal(items: [Item], statement_count: Size) -> List<List<Size>> {
  var held_by = List.filled(statement_count, List<Size>())
  for at, item in items {
    for proposal in item.holds_up { held_by[proposal].push(at) }
  }

  held_by
}

// A premise that stands has no challenge anywhere under it, so only unmet links are followed.
fn challenges_to(
  _joined: Debate,
  unmet: [List<Link>],
  unmet_premises: [List<Size>],
  proposal: Size,
) -> List<Challenge> {
  proved require are_followed(_joined, :unmet, unmet), are_premises(unmet, unmet_premises)
  claim are_challenges(_joined, proposal, result)

  targets = reachable(unmet_premises, proposal)
  challenges = objections_to(targets, unmet)
  proof premises_are_found(_joined, unmet, proposal, targets)
  challenges
}

fn premises_in(links: [List<Link>]) -> List<List<Size>> {
  claim are_premises(links, result)

  links.map(own => sources(own, :premise))
}

fn reachable(next: [List<Size>], start: Size) -> List<Size> {
  claim result.has(start)
  claim every n in result {
    every each in (next.get(n) else []) { result.has(each) }
  }

  claim every at, n in result {
    n == start or any earlier in 0..at { (next.get(result[earlier]) else []).has(n) }
  }

  // Each n is in range, but the library's proof needs a function that can't panic for any.
  graph.reachable([start], n => next.get(n) else []).keys()
}

fn objections_to(targets: [Size], unmet: [List<Link>]) -> List<Challenge> {
  claim every target in targets { target < unmet.size }
  claim every each: Challenge {
    result.has(each) == (targets.has(each.target) and is_listed(unmet, each))
  }

  var challenges = List<Challenge>()
  for at, target in targets {
    invariant every each: Challenge {
      challenges.has(each) == (targets[..at].has(each.target) and is_listed(unmet, each))
    }

    found = sources(unmet[target], :objection).map(objection => Challenge { objection, target })
    prove every each: Challenge {
      found.has(each) == (each.target == target and is_listed(unmet, each))
    }

    challenges.append(found)
  }

  challenges
}

fn sources(links: [Link], role: verdicts.Role) -> List<Size> {
  claim every source: Size { result.has(source) == links.has(Link { role, source }) }

  links.filter(link => link.role == role).map(link => link.source)
}

// Lists every deadlock, and each unanswered objection that holds up a proposal. Those that hold up
// the most proposals come first.
fn find_items(joined: Debate, unmet: [List<Link>], proposals: [Size]) -> List<Item> {
  topics = unanswered_objections(joined) + deadlocks(joined)
  var items = topics.map(topic => Item { topic, holds_up: [] })

  // A search that reaches one member of a deadlock reaches them all, so the first stands for it.
  var item_at = List<Size?>.filled(unmet.size, none)
  for at, topic in topics {
    item_at[
      match topic {
        :unanswered(target, _) => target
        :deadlock(members) => members[0]
      }
    ] = at
  }

  waits_on = Graph.of_lists(unmet.map(own => own.map(link => Int(link.source))))
  for proposal in proposals {
    // allow(slow-guard): the list that it checks has one item.
    for reached in waits_on.reachable([proposal]) {
      if item_at[reached] is some(at) { items[at].holds_up.push(proposal) }
    }
  }

  items.retain(item => item.topic is :deadlock(_) or not item.holds_up.is_empty())
  items.sort_by(item => -item.holds_up.size)
  items
}

fn unanswered_objections(joined: Debate) -> List<Topic> {
  var topics = List<Topic>()
  for target, own in joined.links {
    objections = sources(own, :objection).filter(n => joined.verdicts[n] == :stands)
    if not objections.is_empty() { topics.push(:unanswered(target, objections)) }
  }

  topics
}

// A statement that's only in dispute because it waits on a deadlock isn't part of it.
fn deadlocks(joined: Debate) -> List<Topic> {
  open = Graph.of(joined.links, (edit edges, own) => {
    for link in own {
      if link.effect(joined.verdicts) == :open { edges.add(link.source) }
    }
  })

  components = open.strongly_connected_components()
  components.to_lists()
    .map(members => members.map(n => Size(n)).sorted())
    .filter(members => open.is_on_cycle(components, members[0]))
    .sorted()
    .map(members => Topic.deadlock(members))
}
