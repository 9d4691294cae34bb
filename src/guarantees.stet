// What members can rely on, proved from the claims of `judge`.
import ./verdicts { History, Link, Verdict, defeats, follows_rule, is_closed, is_grounded, judge }

// Statement n of `a` is statement `place[n]` of `b`, and has the same links there, in any order and
// any number of times. Several statements of `a` may have one place, as copies of an objection do.
pub spec fn is_same_debate(a: [List<Link>], b: [List<Link>], place: [Size]) -> Bool {
  is_closed(a) and is_closed(b) and place.size == a.size and every n in 0..a.size {
    place[n] < b.size
      and (every link in a[n] {
        any other in b[place[n]] { corresponds(link, other, place) }
      })
      and (every other in b[place[n]] {
        any link in a[n] { corresponds(link, other, place) }
      })
  }
}

pub spec fn corresponds(link: Link, other: Link, place: [Size]) -> Bool {
  link.role == other.role and link.source < place.size and place[link.source] == other.source
}

pub proof fn order_and_repeats_change_nothing(a: [List<Link>], b: [List<Link>], place: [Size]) {
  require is_same_debate(a, b, place)
  claim if judge(a) returns in_a and judge(b) returns in_b {
    every n in 0..a.size { in_a[n] == in_b[place[n]] }
  }

  if judge(a) returns in_a and judge(b) returns in_b { rulings_agree(a, b, place, in_a, in_b) }
}

proof fn rulings_agree(
  a: [List<Link>],
  b: [List<Link>],
  place: [Size],
  in_a: [Verdict],
  in_b: [Verdict],
) {
  require is_same_debate(a, b, place), follows_rule(a, in_a), follows_rule(b, in_b)
  require any history: History { is_grounded(a, in_a, history.steps) }
  require any history: History { is_grounded(b, in_b, history.steps) }
  claim every n in 0..a.size { in_a[n] == in_b[place[n]] }

  prove every history: History {
    if is_grounded(a, in_a, history.steps) {
      every n in 0..a.size { in_a[n] == :in_dispute or in_a[n] == in_b[place[n]] }
    }
  } by {
    prove every n in 0..a.size { in_a[n] == :in_dispute or in_a[n] == in_b[place[n]] } by {
      carries_forward(a, b, place, in_a, in_b, history.steps, n)
    }
  }

  prove every history: History {
    if is_grounded(b, in_b, history.steps) {
      every n in 0..a.size { in_b[place[n]] == :in_dispute or in_a[n] == in_b[place[n]] }
    }
  } by {
    prove every n in 0..a.size { in_b[place[n]] == :in_dispute or in_a[n] == in_b[place[n]] } by {
      carries_back(a, b, place, in_a, in_b, history.steps, n)
    }
  }
}

// Whatever is settled in `a` is settled the same way in `b`, by induction on its step.
proof fn carries_forward(
  a: [List<Link>],
  b: [List<Link>],
  place: [Size],
  in_a: [Verdict],
  in_b: [Verdict],
  steps: [Int],
  n: Int,
) {
  require is_same_debate(a, b, place),
    is_grounded(a, in_a, steps),
    follows_rule(b, in_b),
    0 <= n < a.size
  claim in_a[n] == :in_dispute or in_a[n] == in_b[place[n]]
  decreases steps[n]

  prove every link in a[n] {
    if steps[link.source] < steps[n] {
      in_a[link.source] == :in_dispute or in_a[link.source] == in_b[place[link.source]]
    }
  } by {
    carries_forward(a, b, place, in_a, in_b, steps, link.source)
  }
}

proof fn carries_back(
  a: [List<Link>],
  b: [List<Link>],
  place: [Size],
  in_a: [Verdict],
  in_b: [Verdict],
  steps: [Int],
  n: Int,
) {
  require is_same_debate(a, b, place),
    follows_rule(a, in_a),
    is_grounded(b, in_b, steps),
    0 <= n < a.size
  claim in_b[place[n]] == :in_dispute or in_a[n] == in_b[place[n]]
  decreases steps[place[n]]

  prove every link in a[n] {
    if steps[place[link.source]] < steps[place[n]] {
      in_b[place[link.source]] == :in_dispute or in_a[link.source] == in_b[place[link.source]]
    }
  } by {
    carries_back(a, b, place, in_a, in_b, steps, link.source)
  }
}

// Two statements that object to each other are both left in dispute, unless some other link defeats
// one of them.
pub proof fn mutual_objections_stay_in_dispute(links: [List<Link>], a: Size, b: Size) {
  require is_closed(links), a < links.size, b < links.size
  require links[a].has(objection_by(b)), links[b].has(objection_by(a))
  require every link in links[a] { link == objection_by(b) or not defeats(link, judge(links)) }
  require every link in links[b] { link == objection_by(a) or not defeats(link, judge(links)) }
  claim judge(links)[a] == :in_dispute and judge(links)[b] == :in_dispute
}

pub spec fn objection_by(source: Size) -> Link { Link { role: :objection, source } }
