// Why the searches of `plan` find what its claims say.
part of agenda

spec fn are_followed(joined: Debate, way: Way, followed: [List<Link>]) -> Bool {
  followed.size == joined.links.size and every n in 0..followed.size {
    every link: Link {
      followed[n].has(link) == (joined.links[n].has(link) and is_followed(joined, way, n, link))
    }
  }
}

spec fn is_step(joined: Debate, way: Way, from: Int, to: Int) -> Bool {
  0 <= from < joined.links.size and any link in joined.links[from] {
    link.source == to and is_followed(joined, way, from, link)
  }
}

// Each is the start, or a step from an earlier one.
spec fn is_search(joined: Debate, way: Way, start: Int, found: [Int]) -> Bool {
  every at in 0..found.size {
    found[at] == start or any earlier in 0..at { is_step(joined, way, found[earlier], found[at]) }
  }
}

proof fn search_leads_to(joined: Debate, way: Way, start: Int, found: [Int], at: Int) {
  require is_search(joined, way, start, found), 0 <= at < found.size
  claim leads_to(joined, way, start, found[at])
  decreases at

  prove every earlier in 0..at { leads_to(joined, way, start, found[earlier]) } by {
    search_leads_to(joined, way, start, found, earlier)
  }
}

spec fn region_where(joined: Debate, is_inside: fn(Int) -> Bool) -> Region {
  claim every n in result.statements { 0 <= n < joined.links.size and is_inside(n) }
  claim every n in 0..joined.links.size {
    if is_inside(n) { result.statements.has(n) }
  }

  Region { statements: range_list(0, joined.links.size).filter(n => is_inside(n)) }
}

proof fn premises_are_found(joined: Debate, unmet: [List<Link>], proposal: Size, targets: [Size]) {
  require are_followed(joined, :unmet, unmet), targets.has(proposal)
  require every n in targets {
    n < unmet.size and every link in unmet[n] {
      if link.role == :premise { targets.has(link.source) }
    }
  }

  require every at, source in targets {
    source == proposal
      or any earlier in 0..at { unmet[targets[earlier]].has(Link { role: :premise, source }) }
  }

  claim every n in targets { leads_to(joined, :premises, proposal, n) }
  claim every n: Size {
    if leads_to(joined, :premises, proposal, n) {
      targets.has(n) or joined.verdicts.get(n) == :stands
    }
  }

  found = targets.map(n => Int(n))
  prove is_search(joined, :premises, proposal, found)
  prove every at in 0..targets.size { leads_to(joined, :premises, proposal, targets[at]) } by {
    search_leads_to(joined, :premises, proposal, found, at)
  }

  region = region_where(
    joined,
    n => (any each in targets { each == n }) or joined.verdicts.get(n) == :stands,
  )

  // This keeps the search short.
  prove every n in targets {
    every link in joined.links[n] {
      if is_followed(joined, :premises, n, link) {
        targets.has(link.source) or joined.verdicts.get(link.source) == :stands
      }
    }
  }

  prove region.statements.has(proposal) and has_no_exit(joined, :premises, region)
}

spec fn is_listed(unmet: [List<Link>], challenge: Challenge) -> Bool {
  challenge.target < unmet.size
    and unmet[challenge.target].has(Link { role: :objection, source: challenge.objection })
}

spec fn are_premises(links: [List<Link>], premises: [List<Size>]) -> Bool {
  premises.size == links.size and every n in 0..links.size {
    (every source in premises[n] { links[n].has(Link { role: :premise, source }) })
      and every link in links[n] {
        if link.role == :premise { premises[n].has(link.source) }
      }
  }
}

spec fn is_graph_of(links: [List<Link>], edges: Graph) -> Bool {
  edges.node_count == links.size and every n in 0..links.size {
    every to: u32 {
      edges.has_edge(n, to) == any link in links[n] { link.source == to }
    }
  }
}

proof fn all_are_reached(
  joined: Debate,
  unmet: [List<Link>],
  edges: Graph,
  start: Size,
  reached: [u32],
) {
  require are_followed(joined, :unmet, unmet), is_graph_of(unmet, edges)
  require every n in reached { n < unmet.size }
  require any n in reached { n == start }
  require every at in 0..reached.size {
    edges.all_successors_in(reached[at], reached, reached.size)
      and (reached[at] == start or edges.has_predecessor_in(reached[at], reached, at))
  }

  claim every n: Size {
    leads_to(joined, :unmet, start, n) == any each in reached { each == n }
  }

  found = reached.map(n => Int(n))
  prove every n in 0..unmet.size {
    every to: u32 { edges.has_edge(n, to) == is_step(joined, :unmet, n, to) }
  }

  prove every at in 0..reached.size { leads_to(joined, :unmet, start, reached[at]) } by {
    search_leads_to(joined, :unmet, start, found, at)
  }

  prove every n in reached {
    every link in unmet[n] {
      edges.has_edge(n, u32(link.source)) and reached.has(u32(link.source))
    }
  }

  prove found.has(start) and has_no_exit(joined, :unmet, Region { statements: found })
}

// No statement is in two topics.
spec fn are_apart(topics: [Topic]) -> Bool {
  every a in 0..topics.size {
    every b in 0..topics.size {
      every n: Size {
        if is_about(topics[a], n) and is_about(topics[b], n) { a == b }
      }
    }
  }
}

spec fn are_topics(joined: Debate, topics: [Topic]) -> Bool {
  are_apart(topics) and every topic in topics { is_open(joined, topic) }
}

spec fn is_index(topics: [Topic], done: Int, topic_of: [Size?]) -> Bool {
  done <= topics.size and every n: Size {
    every at: Size {
      if n < topic_of.size {
        (topic_of[n] == at) == (at < done and is_about(topics[at], n))
      }
    }
  }
}

proof fn topics_are_reached(
  joined: Debate,
  topics: [Topic],
  topic_of: [Size?],
  proposal: Size,
  reached: [u32],
  found: [Size],
) {
  require is_live_proposal(joined, proposal), is_index(topics, topics.size, topic_of)
  require every n: Size {
    leads_to(joined, :unmet, proposal, n) == any each in reached { each == n }
  }

  require every n in reached {
    n < topic_of.size and if topic_of[n] is some(at) { found.has(at) }
  }

  require every at in found {
    any n in reached { topic_of[n] == at }
  }

  claim every at: Size {
    if at < topics.size { found.has(at) == is_held_up(joined, proposal, topics[at]) }
  }
}

spec fn mention(topics: [Topic], n: Size) -> Bool {
  any topic in topics { is_about(topic, n) }
}

spec fn leads_to_topic(joined: Debate, topics: [Topic], from: Int) -> Bool {
  any n: Size { mention(topics, n) and leads_to(joined, :unmet, from, n) }
}

spec fn are_unanswered(joined: Debate, done: Int, topics: [Topic]) -> Bool {
  are_topics(joined, topics)
    and (every topic in topics { topic is :unanswered(target, _) and target < done })
    and every n: Size {
      every objection: Size {
        if n < done and is_unanswered(joined, objection, n) { mention(topics, n) }
      }
    }
}

spec fn are_withdrawn(joined: Debate, done: Int, topics: [Topic]) -> Bool {
  are_topics(joined, topics)
    and (every topic in topics { topic is :withdrawn(premise) and premise < done })
    and every n: Size {
      if n < done and is_withdrawn(joined, n) { mention(topics, n) }
    }
}

spec fn are_deadlocks(joined: Debate, topics: [Topic]) -> Bool {
  are_topics(joined, topics)
    and (every topic in topics { topic is :deadlock(_) })
    and (every n: Size {
      if is_in_circle(joined, n) { mention(topics, n) }
    })
    and every n: Size {
      if joined.verdicts.get(n) == :in_dispute { leads_to_topic(joined, topics, n) }
    }
}

spec fn cover_all(joined: Debate, topics: [Topic]) -> Bool {
  cover_defeats(joined, topics)
    and (every n: Size {
      if is_in_circle(joined, n) {
        any topic in topics { topic is :deadlock(_) and is_about(topic, n) }
      }
    })
    and every n: Size {
      if n < joined.links.size and joined.verdicts.get(n) != :stands {
        leads_to_topic(joined, topics, n)
      }
    }
}

spec fn divide_up(statements: [Size], topics: [Topic]) -> Bool {
  are_apart(topics)
    and (every topic in topics { topic is :deadlock(members) and members.size > 0 })
    and every n: Size { mention(topics, n) == statements.has(n) }
}

spec fn is_circling(joined: Debate, labels: [u32], n: Size) -> Bool {
  n < joined.links.size and joined.verdicts.get(n) == :in_dispute and any link in joined.links[n] {
    is_followed(joined, :disputed, n, link) and labels.get(link.source) == labels.get(n)
  }
}

spec fn never_rise(joined: Debate, labels: [u32]) -> Bool {
  labels.size == joined.links.size and every n in 0..labels.size {
    every link in joined.links[n] {
      if is_followed(joined, :disputed, n, link) {
        link.source < labels.size and labels[link.source] <= labels[n]
      }
    }
  }
}

proof fn one_step_back(joined: Debate, topics: [Topic], from: Size, to: Size) {
  require is_step(joined, :unmet, from, to), leads_to_topic(joined, topics, to)
  claim leads_to_topic(joined, topics, from)
}

// What's in dispute waits on something in dispute, and the labels can't fall for ever.
proof fn dispute_has_a_cause(joined: Debate, labels: [u32], topics: [Topic], n: Size) {
  require never_rise(joined, labels), joined.verdicts.get(n) == :in_dispute
  require every each: Size {
    if is_circling(joined, labels, each) { mention(topics, each) }
  }

  claim leads_to_topic(joined, topics, n)
  decreases labels[n]

  if not is_circling(joined, labels, n)
      and joined.links[n].first_where(each => is_followed(joined, :disputed, n, each))
        is some(link) {
    dispute_has_a_cause(joined, labels, topics, link.source)
  }
}

proof fn deadlocks_are_found(joined: Debate, labels: [u32], circling: [Size], topics: [Topic]) {
  require never_rise(joined, labels), divide_up(circling, topics)
  require every n: Size { circling.has(n) == is_circling(joined, labels, n) }
  claim are_deadlocks(joined, topics)

  prove every n: Size {
    if joined.verdicts.get(n) == :in_dispute { leads_to_topic(joined, topics, n) }
  } by {
    dispute_has_a_cause(joined, labels, topics, n)
  }

  prove every from in 0..labels.size {
    every to in 0..labels.size {
      if leads_to(joined, :disputed, from, to) { labels[to] <= labels[from] }
    }
  } by {
    highest = labels[from]
    region = region_where(joined, n => labels.get(n) is some(label) and label <= highest)
    prove region.statements.has(from) and has_no_exit(joined, :disputed, region)
  }
}

spec fn cover_defeats(joined: Debate, topics: [Topic]) -> Bool {
  (every n: Size {
    every objection: Size {
      if is_unanswered(joined, objection, n) { mention(topics, n) }
    }
  })
    and every n: Size {
      if is_withdrawn(joined, n) { mention(topics, n) }
    }
}

// A defeat goes back, through premises that were defeated earlier, to an objection that stands or a
// premise that's withdrawn.
proof fn defeat_has_a_cause(joined: Debate, steps: [Int], topics: [Topic], n: Size) {
  require verdicts.is_grounded(joined.links, joined.verdicts, steps),
    counts_as_defeated(joined.verdicts.get(n))
  require cover_defeats(joined, topics)
  claim leads_to_topic(joined, topics, n)
  decreases steps[n]

  if not is_withdrawn(joined, n)
      and joined.links[n].first_where(
        each => verdicts.defeats(each, joined.verdicts) and steps[each.source] < steps[n]
      ) is some(link) {
    if link.role == :premise {
      defeat_has_a_cause(joined, steps, topics, link.source)
      one_step_back(joined, topics, n, link.source)
    } else {
      prove is_unanswered(joined, link.source, n)
    }
  }
}

proof fn defeats_have_causes(joined: Debate, topics: [Topic]) {
  require cover_defeats(joined, topics)
  claim every n: Size {
    if counts_as_defeated(joined.verdicts.get(n)) { leads_to_topic(joined, topics, n) }
  }

  prove every history: verdicts.History {
    every n: Size {
      if verdicts.is_grounded(joined.links, joined.verdicts, history.steps)
          and counts_as_defeated(joined.verdicts.get(n)) {
        leads_to_topic(joined, topics, n)
      }
    }
  } by {
    defeat_has_a_cause(joined, history.steps, topics, n)
  }
}

proof fn append_topics(joined: Debate, first: [Topic], second: [Topic]) {
  require are_topics(joined, first), are_topics(joined, second)
  require every n: Size { not (mention(first, n) and mention(second, n)) }
  claim are_topics(joined, first + second)
  claim every n: Size {
    mention(first + second, n) == (mention(first, n) or mention(second, n))
  }
}

proof fn topics_add_up(
  joined: Debate,
  unanswered: [Topic],
  withdrawn: [Topic],
  deadlocked: [Topic],
) {
  require are_unanswered(joined, joined.links.size, unanswered), are_deadlocks(joined, deadlocked)
  require are_withdrawn(joined, joined.verdicts.size, withdrawn)
  claim are_topics(joined, unanswered + withdrawn + deadlocked)
  claim cover_all(joined, unanswered + withdrawn + deadlocked)

  prove every n: Size {
    if mention(unanswered, n) { joined.verdicts.get(n) == :defeated }
  } by {
    // This keeps the search short.
    if unanswered.first_where(each => is_about(each, n)) is some(:unanswered(_, objections)) {
      prove is_unanswered(joined, objections[0], n)
    }
  }

  append_topics(joined, unanswered, withdrawn)
  append_topics(joined, unanswered + withdrawn, deadlocked)
  defeats_have_causes(joined, unanswered + withdrawn + deadlocked)
}

proof fn what_stands_waits_on_nothing(joined: Debate, n: Size, topic: Topic) {
  require joined.verdicts.get(n) == :stands, is_open(joined, topic)
  claim not is_held_up(joined, n, topic)

  prove has_no_exit(joined, :unmet, Region { statements: [n] })
  prove not is_about(topic, n)
}

proof fn enough_are_kept(joined: Debate, topics: [Topic], all: [Item], kept: [Item]) {
  require cover_all(joined, topics), all.size == topics.size
  require every at, item in all { item.topic == topics[at] and is_right(joined, item) }
  require every item in kept { is_right(joined, item) }
  require every item in all {
    if item.topic is :deadlock(_) or item.holds_up.size > 0 { kept.has(item) }
  }

  claim every n: Size {
    if needs_item(joined, n) {
      any item in kept { is_about(item.topic, n) }
    }
  }

  claim every n: Size {
    if is_live_proposal(joined, n) {
      (joined.verdicts.get(n) != :stands) == any item in kept { item.holds_up.has(n) }
    }
  }

  prove every topic in topics {
    every n: Size {
      if is_held_up(joined, n, topic) {
        any item in kept { item.topic == topic and item.holds_up.has(n) }
      }
    }
  }

  prove every item in kept {
    every n: Size {
      if joined.verdicts.get(n) == :stands { not item.holds_up.has(n) }
    }
  } by {
    what_stands_waits_on_nothing(joined, n, item.topic)
  }
}

// Only what stands lies under a premise that stands.
proof fn needed_is_unmet(joined: Debate, from: Size, to: Size) {
  require from < joined.links.size, is_withdrawn(joined, to), leads_to(joined, :premises, from, to)
  claim leads_to(joined, :unmet, from, to)

  region = region_where(
    joined,
    n => leads_to(joined, :unmet, from, n) or joined.verdicts.get(n) == :stands,
  )
  prove region.statements.has(from) and has_no_exit(joined, :premises, region)
}

// An objection that isn't defeated waits on nothing that's defeated or withdrawn.
proof fn unmet_is_needed(joined: Debate, from: Size, to: Size) {
  require from < joined.links.size, is_withdrawn(joined, to), leads_to(joined, :unmet, from, to)
  claim leads_to(joined, :premises, from, to)

  region = region_where(
    joined,
    n => leads_to(joined, :premises, from, n) or not counts_as_defeated(joined.verdicts.get(n)),
  )
  prove region.statements.has(from) and has_no_exit(joined, :unmet, region)
}
