// Works out what the meeting has to discuss, and what holds up each proposal. Statements go by
// their numbers in the debate.
part proofs/agenda

import graph { Graph }
import ./debate { Debate }
import ./verdicts { Link, allows, counts_as_defeated }

pub type Topic =
  | unanswered(target: Size, objections: List<Size>)  // These stand, and so defeat the target.
  | withdrawn(premise: Size)                          // A proposal still needs it.
  | deadlock(members: List<Size>)                     // Each waits, through the others, on itself.

pub data Item { topic: Topic, holds_up: List<Size> }

// An objection that isn't defeated, to a proposal or to a premise under it.
pub data Challenge { objection: Size, target: Size }

// `items` has positions in the agenda's list.
pub data Outlook { proposal: Size, challenges: List<Challenge>, items: List<Size> }

pub data Agenda { outlooks: List<Outlook>, items: List<Item> }

// Which links to follow: all premises, all that keep a statement from standing, or all that are in
// dispute.
pub spec type Way = premises | unmet | disputed

pub spec fn is_withdrawn(joined: Debate, n: Int) -> Bool { joined.verdicts.get(n) == :withdrawn }

// `link` is one of statement n's. No way leads on from a withdrawn statement.
pub spec fn is_followed(joined: Debate, way: Way, n: Int, link: Link) -> Bool {
  not is_withdrawn(joined, n) and match way {
    :premises => link.role == :premise
    :unmet => not allows(link, joined.verdicts)
    :disputed => joined.verdicts.get(link.source) == :in_dispute
  }
}

pub spec data Region { statements: List<Int> }

pub spec fn has_no_exit(joined: Debate, way: Way, region: Region) -> Bool {
  every n in 0..joined.links.size {
    every link in joined.links[n] {
      if region.statements.has(n) and is_followed(joined, way, n, link) {
        region.statements.has(link.source)
      }
    }
  }
}

// Such links lead from `from` to `to`, in any number of steps or none.
pub spec fn leads_to(joined: Debate, way: Way, from: Int, to: Int) -> Bool {
  every region: Region {
    if region.statements.has(from) and has_no_exit(joined, way, region) {
      region.statements.has(to)
    }
  }
}

pub spec fn is_proposal(joined: Debate, n: Int) -> Bool {
  joined.statements.get(n) is some(statement)
    and any mark in statement.marks { mark.kind == :proposal }
}

// A withdrawn statement faces none.
pub spec fn is_objection(joined: Debate, objection: Size, target: Int) -> Bool {
  not is_withdrawn(joined, target)
    and joined.links.get(target) is some(own)
    and own.has(Link { role: :objection, source: objection })
}

pub spec fn are_challenges(joined: Debate, proposal: Size, challenges: [Challenge]) -> Bool {
  every each: Challenge {
    challenges.has(each)
      == (leads_to(joined, :premises, proposal, each.target)
        and is_objection(joined, each.objection, each.target)
        and not counts_as_defeated(joined.verdicts.get(each.objection)))
  }
}

pub spec fn is_about(topic: Topic, n: Size) -> Bool {
  match topic {
    :unanswered(target, _) => target == n
    :withdrawn(premise) => premise == n
    :deadlock(members) => members.has(n)
  }
}

pub spec fn is_live_proposal(joined: Debate, n: Int) -> Bool {
  is_proposal(joined, n) and not is_withdrawn(joined, n)
}

pub spec fn is_held_up(joined: Debate, proposal: Size, topic: Topic) -> Bool {
  is_live_proposal(joined, proposal)
    and any n: Size { is_about(topic, n) and leads_to(joined, :unmet, proposal, n) }
}

pub spec fn is_unanswered(joined: Debate, objection: Size, target: Int) -> Bool {
  is_objection(joined, objection, target) and joined.verdicts.get(objection) == :stands
}

pub spec fn is_in_circle(joined: Debate, n: Size) -> Bool {
  joined.verdicts.get(n) == :in_dispute and joined.links.get(n) is some(own) and any link in own {
    is_followed(joined, :disputed, n, link) and leads_to(joined, :disputed, link.source, n)
  }
}

// That a deadlock's members all wait on one another is only tested.
pub spec fn is_open(joined: Debate, topic: Topic) -> Bool {
  match topic {
    :unanswered(target, objections) => objections.size > 0
      and every n: Size { objections.has(n) == is_unanswered(joined, n, target) }
    :withdrawn(premise) => is_withdrawn(joined, premise)
    :deadlock(members) => members.size > 0
      and every n in members { joined.verdicts.get(n) == :in_dispute }
  }
}

pub spec fn is_right(joined: Debate, item: Item) -> Bool {
  is_open(joined, item.topic)
    and every n: Size { item.holds_up.has(n) == is_held_up(joined, n, item.topic) }
}

pub spec fn lists(items: [Item], at: Size, proposal: Size) -> Bool {
  at < items.size and items[at].holds_up.has(proposal)
}

pub spec fn needs_item(joined: Debate, n: Size) -> Bool {
  is_in_circle(joined, n)
    or ((is_withdrawn(joined, n) or any objection: Size { is_unanswered(joined, objection, n) })
      and any proposal: Size {
        is_live_proposal(joined, proposal) and leads_to(joined, :unmet, proposal, n)
      })
}

// What holds a proposal up by being withdrawn is just what it still needs, at any depth.
pub proof fn withdrawn_premises_are_needed(joined: Debate, proposal: Size, n: Size) {
  require is_live_proposal(joined, proposal), is_withdrawn(joined, n)
  claim is_held_up(joined, proposal, :withdrawn(n)) == leads_to(joined, :premises, proposal, n)

  if leads_to(joined, :premises, proposal, n) { needed_is_unmet(joined, proposal, n) }
  if leads_to(joined, :unmet, proposal, n) { unmet_is_needed(joined, proposal, n) }
}

pub fn plan(joined: Debate) -> Agenda {
  // Every proposal is listed, with all its unanswered challenges and no others.
  claim every n: Size {
    is_proposal(joined, n) == any outlook in result.outlooks { outlook.proposal == n }
  }

  claim every outlook in result.outlooks {
    are_challenges(joined, outlook.proposal, outlook.challenges)
  }

  // Each item is an open disagreement, and lists just the proposals that wait on it.
  claim every item in result.items { is_right(joined, item) }

  // A proposal refers to just the items that list it, and has one unless it stands or is withdrawn.
  claim every outlook in result.outlooks {
    every at: Size {
      outlook.items.has(at) == lists(result.items, at, outlook.proposal)
    }
  }

  claim every outlook in result.outlooks {
    outlook.items.is_empty()
      == (joined.verdicts.get(outlook.proposal) == :stands
        or is_withdrawn(joined, outlook.proposal))
  }

  // No circle is left out, and nor is a standing objection or a withdrawn premise that holds up a
  // proposal.
  claim every n: Size {
    if needs_item(joined, n) {
      any item in result.items { is_about(item.topic, n) }
    }
  }

  unmet = unmet_links(joined)
  proposals = find_proposals(joined)
  live_proposals = proposals.filter(n => joined.verdicts[n] != :withdrawn)
  items = find_items(joined, unmet, live_proposals)

  unmet_premises = premises_in(unmet)
  held_by = items_by_proposal(items, joined.statements.size)
  prove every n in proposals {
    if held_by[n].size > 0 {
      lists(items, held_by[n][0], n) and joined.verdicts.get(n) != :stands
    }
  }

  outlooks = proposals.map(proposal => Outlook {
    proposal,
    challenges: challenges_to(joined, unmet, unmet_premises, proposal),
    items: held_by[proposal],
  })

  Agenda { outlooks, items }
}

fn unmet_links(joined: Debate) -> List<List<Link>> {
  claim are_followed(joined, :unmet, result)

  List.filled_by(
    joined.links.size,
    n => live_links(joined, n).filter(link => link.effect(joined.verdicts) != :met),
  )
}

// Nothing is challenged or held up through a withdrawn statement.
fn live_links(joined: Debate, n: Size) -> [Link] {
  if joined.verdicts[n] == :withdrawn { [] } else { joined.links[n] }
}

fn find_proposals(joined: Debate) -> List<Size> {
  claim every n: Size { result.has(n) == is_proposal(joined, n) }

  List
    .filled_by(joined.statements.size, n => Size(n))
    .filter(n => joined.statements[n].is_proposal())
}

fn items_by_proposal(items: [Item], statement_count: Size) -> List<List<Size>> {
  claim result.size == statement_count and every n in 0..statement_count {
    every at: Size { result[n].has(at) == lists(items, at, n) }
  }

  var held_by = List.filled(statement_count, List<Size>())
  for done, item in items { add_to_each(edit held_by, item.holds_up, done) }

  held_by
}

// Adds `number` to each chosen row, just once however often that's chosen.
fn add_to_each(edit rows: List<List<Size>>, chosen: [Size], number: Size) {
  claim rows.size == old rows.size and every at in 0..rows.size {
    every n: Size {
      rows[at].has(n) == ((old rows)[at].has(n) or (n == number and chosen.has(at)))
    }
  }

  for at in chosen {
    if rows[at].last() != number { rows[at].push(number) }
  }
}

// A premise that stands has no challenge anywhere under it, so only unmet links are followed.
fn challenges_to(
  _joined: Debate,
  unmet: [List<Link>],
  unmet_premises: [List<Size>],
  proposal: Size,
) -> List<Challenge> {
  proved require are_followed(_joined, :unmet, unmet), are_premises(unmet, unmet_premises)
  claim are_challenges(_joined, proposal, result)

  targets = reachable(unmet_premises, proposal)
  challenges = objections_to(targets, unmet)
  proof premises_are_found(_joined, unmet, proposal, targets)
  challenges
}

fn premises_in(links: [List<Link>]) -> List<List<Size>> {
  claim are_premises(links, result)

  links.map(own => sources(own, :premise))
}

fn reachable(next: [List<Size>], start: Size) -> List<Size> {
  claim result.has(start)
  claim every n in result {
    every each in (next.get(n) else []) { result.has(each) }
  }

  claim every at, n in result {
    n == start or any earlier in 0..at { (next.get(result[earlier]) else []).has(n) }
  }

  // Each n is in range, but the library's proof needs a function that can't panic for any.
  graph.reachable([start], n => next.get(n) else []).keys()
}

fn objections_to(targets: [Size], unmet: [List<Link>]) -> List<Challenge> {
  claim every target in targets { target < unmet.size }
  claim every each: Challenge {
    result.has(each) == (targets.has(each.target) and is_listed(unmet, each))
  }

  var challenges = List<Challenge>()
  for target in targets {
    found = sources(unmet[target], :objection).map(objection => Challenge { objection, target })

    challenges.append(found)
  }

  challenges
}

fn sources(links: [Link], role: verdicts.Role) -> List<Size> {
  claim every source: Size { result.has(source) == links.has(Link { role, source }) }

  links.filter(link => link.role == role).map(link => link.source)
}

// Lists every deadlock, and each unanswered objection or withdrawn premise that holds up a
// proposal. Those that hold up the most proposals come first.
fn find_items(joined: Debate, unmet: [List<Link>], proposals: [Size]) -> List<Item> {
  proved require are_followed(joined, :unmet, unmet)
  proved require every n: Size { proposals.has(n) == is_live_proposal(joined, n) }
  claim every item in result { is_right(joined, item) }
  claim every n: Size {
    if needs_item(joined, n) {
      any item in result { is_about(item.topic, n) }
    }
  }

  claim every n in proposals {
    (joined.verdicts.get(n) != :stands) == any item in result { item.holds_up.has(n) }
  }

  topics = find_topics(joined)
  var items = make_items(joined, unmet, proposals, topics)
  spec all = items
  items.retain(item => item.topic is :deadlock(_) or not item.holds_up.is_empty())
  items.sort_by(item => -item.holds_up.size)
  proof enough_are_kept(joined, topics, all, items)
  items
}

// Makes an item of each topic, with the proposals that wait on it.
fn make_items(
  joined: Debate,
  unmet: [List<Link>],
  proposals: [Size],
  topics: [Topic],
) -> List<Item> {
  proved require are_followed(joined, :unmet, unmet), are_topics(joined, topics)
  proved require every n: Size { proposals.has(n) == is_live_proposal(joined, n) }
  claim result.size == topics.size
    and every at, item in result { item.topic == topics[at] and is_right(joined, item) }

  topic_of = index_topics(topics, joined.statements.size)
  waits_on = graph_of(unmet)
  var holds_up = List.filled(topics.size, List<Size>())
  for done, proposal in proposals {
    invariant holds_up.size == topics.size and every at in 0..topics.size {
      every n: Size {
        holds_up[at].has(n) == (proposals[..done].has(n) and is_held_up(joined, n, topics[at]))
      }
    }

    // allow(slow-guard): the list that it checks has one item.
    reached = waits_on.reachable([proposal])
    proof all_are_reached(joined, unmet, waits_on, proposal, reached)
    found = reached.filter_map(n => topic_of[n])
    proof topics_are_reached(joined, topics, topic_of, proposal, reached, found)
    add_to_each(edit holds_up, found, proposal)
  }

  List.filled_by(topics.size, at => Item { topic: topics[at], holds_up: holds_up[at] })
}

fn graph_of(links: [List<Link>]) -> Graph {
  claim is_graph_of(links, result)

  var edges = List<(Int, Int)>()
  for n, own in links {
    invariant every from in 0..n {
      every link in links[from] { edges.has((from, Int(link.source))) }
    }

    invariant every edge in edges {
      0 <= edge.0 < n and any link in links[edge.0] { link.source == edge.1 }
    }

    edges.append(own.map(link => (Int(n), Int(link.source))))
  }

  Graph.from_edges(links.size, edges) else panic("a graph has room for 2^30 statements and links")
}

// For each statement, the position of the topic that's about it.
fn index_topics(topics: [Topic], statement_count: Size) -> List<Size?> {
  proved require are_apart(topics)
  claim result.size == statement_count and is_index(topics, topics.size, result)

  var topic_of = List<Size?>.filled(statement_count, none)
  for at, topic in topics {
    spec before = topic_of
    match topic {
      :unanswered(target, _) => topic_of[target] = at
      :withdrawn(premise) => topic_of[premise] = at
      :deadlock(members) => for member in members { topic_of[member] = at }
    }

    prove every n in 0..statement_count {
      if is_about(topic, n) { topic_of[n] == at } else { topic_of[n] == before[n] }
    }
  }

  topic_of
}

fn find_topics(joined: Debate) -> List<Topic> {
  claim are_topics(joined, result) and cover_all(joined, result)

  unanswered = unanswered_objections(joined)
  withdrawn = withdrawn_statements(joined)
  deadlocked = deadlocks(joined)
  proof topics_add_up(joined, unanswered, withdrawn, deadlocked)
  unanswered + withdrawn + deadlocked
}

fn withdrawn_statements(joined: Debate) -> List<Topic> {
  claim are_withdrawn(joined, joined.verdicts.size, result)

  var topics = List<Topic>()
  for n, verdict in joined.verdicts {
    if verdict == :withdrawn { topics.push(:withdrawn(n)) }
  }

  topics
}

fn unanswered_objections(joined: Debate) -> List<Topic> {
  claim are_unanswered(joined, joined.links.size, result)

  var topics = List<Topic>()
  for target in 0..joined.links.size {
    objections =
      sources(live_links(joined, target), :objection).filter(n => joined.verdicts[n] == :stands)
    prove every n: Size { objections.has(n) == is_unanswered(joined, n, target) }
    if not objections.is_empty() { topics.push(:unanswered(target, objections)) }
  }

  topics
}

// A statement that's only in dispute because it waits on a deadlock isn't part of it.
fn deadlocks(joined: Debate) -> List<Topic> {
  claim are_deadlocks(joined, result)

  open = List.filled_by(
    joined.links.size,
    n => live_links(joined, n).filter(link => link.effect(joined.verdicts) == :open),
  )
  labels = label_components(open)
  circling = List.filled_by(open.size, n => Size(n)).filter(n => {
    joined.verdicts[n] == :in_dispute and open[n].any(link => labels[link.source] == labels[n])
  })

  topics = group_deadlocks(circling, labels)
  prove are_followed(joined, :disputed, open)
  prove every n: Size { circling.has(n) == is_circling(joined, labels, n) }
  proof deadlocks_are_found(joined, labels, circling, topics)
  topics
}

// The library's search isn't proved, so this checks what the proofs need of it: that no link leads
// to a higher label. A circle then has just one.
fn label_components(links: [List<Link>]) -> List<u32> {
  claim result.size == links.size and every n in 0..links.size {
    every link in links[n] {
      link.source < links.size and result[link.source] <= result[n]
    }
  }

  labels = graph_of(links).strongly_connected_components().labels
  for n, own in links {
    if own.any(link => labels[link.source] > labels[n]) { panic("the components are out of order") }
  }

  labels
}

fn group_deadlocks(circling: [Size], labels: [u32]) -> List<Topic> {
  proved require every n in circling { n < labels.size }
  claim divide_up(circling, result)

  groups = circling.group_by(n => labels[n])
  groups.values().map(members => Topic.deadlock(members))
}
