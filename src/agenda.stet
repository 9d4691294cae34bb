// Works out what the meeting has to discuss, and what holds up each proposal. Statements go by
// their numbers in the debate.
import graph { Graph }
import ./debate { Debate }
import ./verdicts { Link }

pub type Topic =
  | unanswered(target: Size, objections: List<Size>)  // These stand, and so defeat the target.
  | deadlock(members: List<Size>)                     // Each waits, through the others, on itself.

pub data Item { topic: Topic, holds_up: List<Size> }

// An objection that isn't defeated, to a proposal or to a premise under it.
pub data Challenge { objection: Size, target: Size }

// `items` has positions in the agenda's list.
pub data Outlook { proposal: Size, challenges: List<Challenge>, items: List<Size> }

pub data Agenda { outlooks: List<Outlook>, items: List<Item> }

pub fn plan(joined: Debate) -> Agenda {
  unmet = joined.links.map(own => own.filter(link => link.effect(joined.verdicts) != :met))
  proposals = List
    .filled_by(joined.statements.size, n => Size(n))
    .filter(n => joined.statements[n].is_proposal())
  items = find_items(joined, unmet, proposals)

  var outlooks = Map.of(proposals, proposal => {
    (proposal, Outlook { proposal, challenges: challenges_to(proposal, unmet), items: [] })
  })

  for at, item in items {
    for proposal in item.holds_up { outlooks[proposal].items.push(at) }
  }

  Agenda { outlooks: outlooks.values(), items }
}

// A premise that stands has no challenge anywhere under it, so only unmet links are followed.
fn challenges_to(proposal: Size, unmet: [List<Link>]) -> List<Challenge> {
  var challenges = List<Challenge>()
  for target in graph.reachable([proposal], n => sources(unmet[n], :premise)) {
    for objection in sources(unmet[target], :objection) {
      challenges.push(Challenge { objection, target })
    }
  }

  challenges
}

fn sources(links: [Link], role: verdicts.Role) -> List<Size> {
  links.filter(link => link.role == role).map(link => link.source)
}

// Lists every deadlock, and each unanswered objection that holds up a proposal. Those that hold up
// the most proposals come first.
fn find_items(joined: Debate, unmet: [List<Link>], proposals: [Size]) -> List<Item> {
  topics = unanswered_objections(joined) + deadlocks(joined)
  var items = topics.map(topic => Item { topic, holds_up: [] })

  // A search that reaches one member of a deadlock reaches them all, so the first stands for it.
  var item_at = List<Size?>.filled(unmet.size, none)
  for at, topic in topics {
    item_at[
      match topic {
        :unanswered(target, _) => target
        :deadlock(members) => members[0]
      }
    ] = at
  }

  waits_on = Graph.of_lists(unmet.map(own => own.map(link => Int(link.source))))
  for proposal in proposals {
    // allow(slow-guard): the list that it checks has one item.
    for reached in waits_on.reachable([proposal]) {
      if item_at[reached] is some(at) { items[at].holds_up.push(proposal) }
    }
  }

  items.retain(item => item.topic is :deadlock(_) or not item.holds_up.is_empty())
  items.sort_by(item => -item.holds_up.size)
  items
}

fn unanswered_objections(joined: Debate) -> List<Topic> {
  var topics = List<Topic>()
  for target, own in joined.links {
    objections = sources(own, :objection).filter(n => joined.verdicts[n] == :stands)
    if not objections.is_empty() { topics.push(:unanswered(target, objections)) }
  }

  topics
}

// A statement that's only in dispute because it waits on a deadlock isn't part of it.
fn deadlocks(joined: Debate) -> List<Topic> {
  open = Graph.of(joined.links, (edit edges, own) => {
    for link in own {
      if link.effect(joined.verdicts) == :open { edges.add(link.source) }
    }
  })

  components = open.strongly_connected_components()
  components.to_lists()
    .map(members => members.map(n => Size(n)).sorted())
    .filter(members => open.is_on_cycle(components, members[0]))
    .sorted()
    .map(members => Topic.deadlock(members))
}
