// What members can rely on, rule by rule. In each `proof fn`, the `require` lines give the cases
// that it covers, and the `claim` lines are the guarantee. The lines after those are only its
// proof.
//
// These rules are claimed beside their code instead:
// - When papers are refused: `join` in joining.stet.
// - What the agenda lists: `plan` in agenda.stet.
// - Whose a mark is: `read` in paper.stet.
// - Which files are read, and when an agenda is printed: `main` in main.stet.
//
// The claims of a Debate, which most of the proofs here start from, are in debate.stet.
part proofs/aliases, proofs/guarantees

import ./changes { Change }
import ./debate { Debate, are_two_proposals, number_of, same_author }
import ./grouping {
  Grouping, are_marked, are_repeats, joins_all_matches, lists_match, marks_match, names_match,
  words_match,
}
import ./paper { Mark, Name, Paper, Withdrawal }
import ./report
import ./spelling { letters_of, unwrapped_key_of }
import ./verdicts {
  History, Link, Verdict, counts_as_defeated, defeats, follows_rule, is_closed, is_grounded, judge,
}

// ---- Terms that several rules use ----
//
// A statement may have several names, one for each mark that repeats it.

pub spec fn is_one_statement(joined: Debate, x: Name, y: Name) -> Bool {
  number_of(joined.statements, x) == number_of(joined.statements, y)
}

// Both lists name the same statements of the debate, by any of their names.
pub spec fn name_the_same(joined: Debate, xs: [Name], ys: [Name]) -> Bool {
  (every x in xs {
    any y in ys { is_one_statement(joined, x, y) }
  })
    and (every y in ys {
      any x in xs { is_one_statement(joined, x, y) }
    })
}

pub spec fn say_the_same(joined: Debate, a: Mark, b: Mark) -> Bool {
  words_match(a, b)
    and name_the_same(joined, a.premises, b.premises)
    and name_the_same(joined, a.targets, b.targets)
}

// ---- Verdicts ----
//
// These rest on the claims of `judge` in verdicts.stet, and on a Debate's claims that no mark or
// link is lost, and that no verdict rests on itself.

pub spec fn objects_to(joined: Debate, objection: Mark, mark: Mark) -> Bool {
  any name in objection.targets { is_one_statement(joined, name, mark.name) }
}

// The spec's rule, on the marks as members wrote them.
pub proof fn marks_follow_the_rule(joined: Debate, mark: Mark) {
  require joined.marks.has(mark), joined.verdict_on(mark.name) != :withdrawn
  claim joined.verdict_on(mark.name) is not none
  claim (joined.verdict_on(mark.name) == :stands)
    == ((every name in mark.premises { joined.verdict_on(name) == :stands })
      and every other in joined.marks {
        if objects_to(joined, other, mark) { counts_as_defeated(joined.verdict_on(other.name)) }
      })

  claim (joined.verdict_on(mark.name) == :defeated)
    == ((any name in mark.premises { counts_as_defeated(joined.verdict_on(name)) })
      or any other in joined.marks {
        objects_to(joined, other, mark) and joined.verdict_on(other.name) == :stands
      })

  has_just_its_links(joined, mark)
}

// Something other than `rival` defeats the mark.
pub spec fn is_answered_from_outside(joined: Debate, mark: Mark, rival: Mark) -> Bool {
  (any name in mark.premises { counts_as_defeated(joined.verdict_on(name)) })
    or any other in joined.marks {
      objects_to(joined, other, mark)
        and joined.verdict_on(other.name) == :stands
        and not is_one_statement(joined, other.name, rival.name)
    }
}

// Two statements that object to each other are both left in dispute, unless one of them is
// withdrawn, or is defeated by something else.
pub proof fn neither_side_wins_unaided(joined: Debate, a: Mark, b: Mark) {
  require joined.marks.has(a),
    joined.marks.has(b),
    objects_to(joined, a, b),
    objects_to(joined, b, a)
  require joined.verdict_on(a.name) != :withdrawn, joined.verdict_on(b.name) != :withdrawn
  require not is_answered_from_outside(joined, a, b), not is_answered_from_outside(joined, b, a)
  claim joined.verdict_on(a.name) == :in_dispute and joined.verdict_on(b.name) == :in_dispute

  only_rival_defeats(joined, a, b)
  only_rival_defeats(joined, b, a)
}

// ---- Order ----
//
// The order of the papers changes nothing, and nor does that of the statements change a verdict.

// The same papers, in any order and any number of times, give the same text or are refused alike.
pub proof fn order_of_papers_changes_nothing(a: [Paper], b: [Paper], changed: List<Change>?) {
  require every each in a { b.has(each) }
  require every each in b { a.has(each) }
  claim not (debate.join(a) succeeds and debate.join(b) fails _)
  claim if debate.join(a) returns of_a and debate.join(b) returns of_b {
    if report.write(a, of_a, changed) returns text_a
        and report.write(b, of_b, changed) returns text_b {
      text_a == text_b
    }
  }

  // So each round has the same debate, and the changes are the same too.
  claim if debate.join(a) returns of_a and debate.join(b) returns of_b { identical(of_a, of_b) }

  same_marks(a, b)
  same_withdrawals(a, b)
  same_listing(a, b)
}

// Statement n of `a` is statement `place[n]` of `b`, and has the same links there, in any order and
// any number of times. Several statements of `a` may have one place, as copies of an objection do.
pub spec fn is_same_debate(a: [List<Link>], b: [List<Link>], place: [Size]) -> Bool {
  is_closed(a) and is_closed(b) and place.size == a.size and every n in 0..a.size {
    place[n] < b.size
      and (every link in a[n] {
        any other in b[place[n]] { corresponds(link, other, place) }
      })
      and (every other in b[place[n]] {
        any link in a[n] { corresponds(link, other, place) }
      })
  }
}

pub spec fn corresponds(link: Link, other: Link, place: [Size]) -> Bool {
  link.role == other.role and link.source < place.size and place[link.source] == other.source
}

// Verdicts come from links and withdrawals alone. This says more than the claims about papers and
// marks, since it also covers statements that are renamed, and so numbered in another order, and
// further statements that none of these depends on.
pub proof fn only_links_and_withdrawals_count(
  a: [List<Link>],
  b: [List<Link>],
  place: [Size],
  withdrawn_in_a: [Bool],
  withdrawn_in_b: [Bool],
) {
  require is_same_debate(a, b, place), withdrawn_in_a.size == a.size, withdrawn_in_b.size == b.size
  require every n in 0..a.size { withdrawn_in_a[n] == withdrawn_in_b[place[n]] }
  claim if judge(a, withdrawn_in_a) returns in_a and judge(b, withdrawn_in_b) returns in_b {
    every n in 0..a.size { in_a[n] == in_b[place[n]] }
  }

  if judge(a, withdrawn_in_a) returns in_a and judge(b, withdrawn_in_b) returns in_b {
    rulings_agree(a, b, place, in_a, in_b)
  }
}

// ---- Repeats ----
//
// A Debate also claims that no statement faces the same letters and digits twice, and that two
// proposals with different names are never one.

// An objection is never hidden behind one that says something else, and a repeat is never missed.
pub proof fn merged_marks_say_the_same(joined: Debate, a: Mark, b: Mark) {
  require joined.marks.has(a), joined.marks.has(b)
  claim is_one_statement(joined, a.name, b.name) == say_the_same(joined, a, b)

  if say_the_same(joined, a, b) { repeat_is_merged(joined, a, b) }
  prove every mark in joined.marks { say_the_same(joined, mark, mark) }
  if is_one_statement(joined, a.name, b.name) { merged_only_if_same(joined, joined.marks, a, b) }
}

// `marks` has those of `before`, and any repeats of them, by anyone and under any names.
pub spec fn only_adds_repeats(before: Debate, marks: [Mark]) -> Bool {
  (every mark in before.marks { marks.has(mark) }) and every mark in marks {
    any original in before.marks { say_the_same(before, original, mark) }
  }
}

pub proof fn repeats_change_no_verdict(before: Debate, after: Debate) {
  require only_adds_repeats(before, after.marks), after.withdrawals == before.withdrawals
  claim every mark in before.marks { after.verdict_on(mark.name) == before.verdict_on(mark.name) }

  same_statements(before, after)
  repeats_link_to_known(before, after.marks)
  prove every original in before.marks {
    every mark in after.marks {
      if say_the_same(before, original, mark) { is_one_statement(after, original.name, mark.name) }
    }
  } by {
    still_the_same(before, after, original.premises, mark.premises)

    // The same goes for what they're against.
    still_the_same(before, after, original.targets, mark.targets)
    repeat_is_merged(after, original, mark)
  }

  same_verdicts(before, after)
}

// `after` has the marks of `before`. Any others put some letters and digits again, against a
// statement that already faced them. They may have any spacing, punctuation, case and accents, and
// any kind, name, premises and other targets.
pub spec fn only_puts_letters_again(before: Debate, after: Debate) -> Bool {
  (every mark in before.marks { after.marks.has(mark) }) and every mark in after.marks {
    before.marks.has(mark) or any original in before.marks {
      letters_of(original.words) == letters_of(mark.words)
        and debate.share_a_target(after.statements, original, mark)
    }
  }
}

// If such papers aren't refused, no answered objection has come back.
pub proof fn the_same_letters_change_no_verdict(before: Debate, after: Debate) {
  require only_puts_letters_again(before, after), after.withdrawals == before.withdrawals
  claim every mark in before.marks { after.verdict_on(mark.name) == before.verdict_on(mark.name) }

  same_verdicts(before, after)
}

// The mark has a name that no other has, or else is a copy, name and all, of one in the debate.
pub spec fn is_plainly_named(mark: Mark, before: Debate, marks: [Mark]) -> Bool {
  (every other in marks { other == mark or other.name != mark.name })
    or any original in before.marks { is_copy(original, mark) }
}

pub spec fn is_copy(a: Mark, b: Mark) -> Bool {
  a.name == b.name and words_match(a, b) and a.premises == b.premises and a.targets == b.targets
}

// A repeat that has a new name or is a copy can't stop the agenda, unless it gives a proposal a
// second name. `can_be_joined` is the condition on which `join` succeeds.
pub proof fn repeats_are_accepted(before: Debate, marks: [Mark]) {
  require only_adds_repeats(before, marks)
  require every mark in marks { is_plainly_named(mark, before, marks) }
  claim debate.can_be_joined(marks) == every a in marks {
    every b in marks { not (are_two_proposals(a, b) and say_the_same(before, a, b)) }
  }

  repeats_link_to_known(before, marks)
  names_stay_clear(before, marks)
  repeats_are_as_before(before, marks)
  repeats_are_never_near(before, marks)
}

// Such a repeat keeps the withdrawals allowed, unless it puts a withdrawn statement again, and its
// author hasn't withdrawn that.
pub proof fn repeats_keep_withdrawals_allowed(before: Debate, marks: [Mark]) {
  require only_adds_repeats(before, marks)
  require every mark in marks { is_plainly_named(mark, before, marks) }
  claim debate.are_allowed(marks, before.withdrawals) == every mark in marks {
    every original in before.marks {
      if say_the_same(before, original, mark) and before.verdict_on(original.name) == :withdrawn {
        has_withdrawn(before, mark, original.name)
      }
    }
  }

  names_stay_clear(before, marks)
  repeats_are_as_before(before, marks)
  prove every mark in marks {
    every original in before.marks {
      if say_the_same(before, original, mark) {
        debate.is_allowed(marks, before.withdrawals, mark)
          == (before.verdict_on(original.name) != :withdrawn
            or has_withdrawn(before, mark, original.name))
      }
    }
  } by {
    repeat_is_allowed(before, marks, original, mark)
  }
}

// ---- Withdrawals ----
//
// A Debate also claims that nobody withdraws a statement that they didn't put.

pub spec fn is_named_in(joined: Debate, withdrawal: Withdrawal, name: Name) -> Bool {
  any each in withdrawal.names { is_one_statement(joined, each, name) }
}

// The mark's author has withdrawn the statement of this name, by any of its names.
pub spec fn has_withdrawn(joined: Debate, mark: Mark, name: Name) -> Bool {
  any each in joined.withdrawals { same_author(mark, each) and is_named_in(joined, each, name) }
}

// A statement is withdrawn exactly when everyone who put it has withdrawn it.
pub proof fn withdrawn_by_all_who_put_it(joined: Debate, mark: Mark) {
  require joined.marks.has(mark)
  claim (joined.verdict_on(mark.name) == :withdrawn) == every other in joined.marks {
    if is_one_statement(joined, other.name, mark.name) { has_withdrawn(joined, other, mark.name) }
  }

  prove debate.is_agreed(
    joined.statements,
    joined.withdrawals,
    number_of(joined.statements, mark.name),
  )
}

// A member who has withdrawn nothing loses nothing, whatever the others repeat or withdraw.
pub proof fn nobody_is_silenced(joined: Debate, mark: Mark) {
  require joined.marks.has(mark), every each in joined.withdrawals { not same_author(mark, each) }
  claim joined.verdict_on(mark.name) != :withdrawn

  withdrawn_by_all_who_put_it(joined, mark)
}

// ---- Quotations ----
//
// `Paper.add_mark` in paper.stet claims that a quotation adds nothing to its paper's own marks.

// They're the same papers, apart from what they quote.
pub spec fn differ_in_quotations(a: [Paper], b: [Paper]) -> Bool {
  a.size == b.size and every at in 0..a.size {
    a[at].file == b[at].file
      and a[at].author == b[at].author
      and a[at].marks == b[at].marks
      and a[at].withdrawals == b[at].withdrawals
      and a[at].mistakes == b[at].mistakes
  }
}

// Whatever is quoted, and by whom, no verdict, credit or count in the agenda changes.
pub proof fn quoting_changes_nothing(a: [Paper], b: [Paper], changed: List<Change>?) {
  require differ_in_quotations(a, b)
  claim if debate.join(a) returns of_a and debate.join(b) returns of_b { identical(of_a, of_b) }
  claim if debate.join(a) returns of_a and debate.join(b) returns of_b {
    if report.write(a, of_a, changed) returns text_a
        and report.write(b, of_b, changed) returns text_b {
      text_a == text_b
    }
  }

  same_own_marks(a, b)
  same_own_listing(a, b)
}

// Each quotation is a copy of something that's in the debate, though it may be wrapped afresh.
pub spec fn quote_copies(joined: Debate, papers: [Paper]) -> Bool {
  every each in papers {
    (every quoted in each.quoted_marks {
      any mark in joined.marks {
        mark.name == quoted.name
          and unwrapped_key_of(mark.words) == unwrapped_key_of(quoted.words)
          and mark.premises == quoted.premises
          and mark.targets == quoted.targets
      }
    })
      and every quoted in each.quoted_withdrawals {
        any withdrawal in joined.withdrawals {
          withdrawal.names == quoted.names
            and unwrapped_key_of(withdrawal.words) == unwrapped_key_of(quoted.words)
        }
      }
  }
}

// Such quotations can't stop the agenda.
pub proof fn copies_may_be_quoted(a: [Paper], b: [Paper]) {
  require differ_in_quotations(a, b)
  claim if debate.join(a) returns joined and quote_copies(joined, b) {
    not (debate.join(b) fails _)
  }

  same_own_marks(a, b)
  if debate.join(a) returns joined and quote_copies(joined, b) {
    prove debate.quote_truly(joined, b)
  }
}

// If there's an agenda, then whatever a quotation objects to faces those words in it.
pub proof fn no_objection_is_lost_in_a_quotation(papers: [Paper], each: Paper, quoted: Mark) {
  require papers.has(each), each.quoted_marks.has(quoted)
  claim if debate.join(papers) returns joined {
    every target in quoted.targets {
      any objection in joined.marks {
        unwrapped_key_of(objection.words) == unwrapped_key_of(quoted.words)
          and any name in objection.targets { is_one_statement(joined, name, target) }
      }
    }
  }
}

// If there's an agenda, a reply to a quotation's name reaches a statement that has the quoted
// words.
pub proof fn a_reply_answers_what_it_quotes(papers: [Paper], each: Paper, quoted: Mark) {
  require papers.has(each), each.quoted_marks.has(quoted)
  claim if debate.join(papers) returns joined {
    (any mark in joined.marks { mark.name == quoted.name }) and any mark in joined.marks {
      is_one_statement(joined, mark.name, quoted.name)
        and unwrapped_key_of(mark.words) == unwrapped_key_of(quoted.words)
    }
  }
}

// If there's an agenda, no withdrawal was passed over for being on a quoted line.
pub proof fn no_withdrawal_is_lost_in_a_quotation(
  papers: [Paper],
  each: Paper,
  quoted: Withdrawal,
) {
  require papers.has(each), each.quoted_withdrawals.has(quoted)
  claim if debate.join(papers) returns joined {
    every name in quoted.names { joined.verdict_on(name) == :withdrawn }
  }

  // Without this step, the proof is only found by a long search.
  if debate.join(papers) returns joined { original_is_withdrawn(joined, quoted) }
}

// More marks, such as repeats or a second round's, never take a quotation's original away.
pub proof fn original_marks_are_kept(before: Debate, after: Debate, quoted: Mark) {
  require every mark in before.marks { after.marks.has(mark) }
  require debate.has_original_mark(before, quoted)
  claim debate.has_original_mark(after, quoted)

  same_statements(before, after)
  prove every mark in before.marks {
    if debate.is_original_mark(before.statements, mark, quoted) {
      debate.is_original_mark(after.statements, mark, quoted)
    }
  } by {
    still_the_same(before, after, mark.premises, quoted.premises)
    still_the_same(before, after, mark.targets, quoted.targets)
  }
}

// The same goes for a quoted withdrawal's original.
pub proof fn original_withdrawals_are_kept(before: Debate, after: Debate, quoted: Withdrawal) {
  require every mark in before.marks { after.marks.has(mark) }
  require every each in before.withdrawals { after.withdrawals.has(each) }
  require debate.has_original_withdrawal(before, quoted)
  claim debate.has_original_withdrawal(after, quoted)

  same_statements(before, after)
  prove every own in before.withdrawals {
    if debate.is_original_withdrawal(before.statements, own, quoted) {
      debate.is_original_withdrawal(after.statements, own, quoted)
    }
  } by {
    still_the_same(before, after, own.names, quoted.names)
  }
}

// ---- A second round ----
//
// `between` in changes.stet claims to list just what `is_change` allows, and `write` in report.stet
// that the changes alter nothing else in the agenda.

// The earlier papers are some of all the papers, so their marks are too.
pub proof fn earlier_marks_are_kept(papers: [Paper], count: Size) {
  require count <= papers.size
  claim if debate.join(papers[..count]) returns earlier and debate.join(papers) returns joined {
    every mark in earlier.marks { joined.marks.has(mark) }
  }
}

// The changes are exactly the differences between the two rounds' verdicts. An earlier mark's
// statement is listed just if its verdict differs, and never as new, whatever it's now named.
pub proof fn changes_are_the_differences(
  earlier: Debate,
  joined: Debate,
  mark: Mark,
  change: Change,
) {
  require every each in earlier.marks { joined.marks.has(each) }
  require earlier.marks.has(mark), change.statement == number_of(joined.statements, mark.name)
  claim changes.is_change(earlier, joined, change)
    == (change.was == earlier.verdict_on(mark.name) and change.was != joined.verdict_on(mark.name))

  same_statements(earlier, joined)
  prove every each in joined.statements[change.statement].marks {
    earlier.verdict_on(each.name) is none
      or earlier.verdict_on(each.name) == earlier.verdict_on(mark.name)
  }
}

// A statement that has no earlier mark is listed, and only as new.
pub proof fn new_statements_are_listed(earlier: Debate, joined: Debate, change: Change) {
  require every each in earlier.marks { joined.marks.has(each) }
  require change.statement < joined.statements.size
  require every mark in joined.statements[change.statement].marks { not earlier.marks.has(mark) }
  claim changes.is_change(earlier, joined, change) == (change.was is none)

  prove every each in joined.statements[change.statement].marks {
    earlier.verdict_on(each.name) is none
  }
}
