// A debate is what all the papers say together. `join` makes one, in joining.stet. Each of the
// other parts has one step of that, and begins with the spec functions that say what the step is
// for.
part joining, sorting, names, statements, near_repeats, proposals, withdrawals, links, quotations
part proofs/near_repeats, proofs/quotations, proofs/statements, proofs/sorting, proofs/withdrawals

import ./grouping { are_repeats, links_are_known }
import ./paper { Mark, Mistake, Name, Paper, Withdrawal }
import ./spelling { key_of, letters_of, unwrapped_key_of }
import ./verdicts { History, Link, Verdict }

// The first four lists go by the statements' numbers, which are in order of their first names.
pub type Debate {
  pub readonly statements: List<Statement>,
  pub readonly links: List<List<Link>>,
  pub readonly verdicts: List<Verdict>,
  pub readonly mentions: List<List<Mention>>,
  pub readonly numbers: Numbers,
  pub readonly withdrawals: List<Withdrawal>,  // By file and line.
  pub readonly marks: ProofOnly<List<Mark>>,
}
  // Each mark is in the statement of its name, and the statements hold nothing else.
  claim are_filed(@marks, @statements) and Size.of(@marks.size) is not none
  // Each name leads to its statement.
  claim are_numbers(@statements, @numbers)
  // Two marks share a statement exactly when they're repeats.
  claim joins_just_repeats(@marks, @statements)
  // No statement faces the same letters and digits twice, so an answer to some words can't be
  // got round by spelling them another way.
  claim faces_letters_once(@marks, @statements)
  // No proposal is hidden behind another.
  claim keeps_proposals_apart(@marks, @statements)
  // No link is lost, made up or turned around.
  claim links_are_known(@marks) and are_declared(@marks, @statements, @links)
  // The verdicts follow the rule, and none rests on itself.
  claim @links.size == @statements.size and verdicts.follows_rule(@links, @verdicts)
  claim any history: History { verdicts.is_grounded(@links, @verdicts, history.steps) }
  // The statements that are withdrawn are those that a withdrawal names.
  claim withdraw_known_names(@marks, @withdrawals)
    and are_mentions(@statements, @withdrawals, @mentions)
  claim every n, verdict in @verdicts {
    (verdict == :withdrawn) == any each in @withdrawals { withdraws(@statements, each, n) }
  }
  // Each was withdrawn by all who put it, and by nobody else.
  claim every n in 0..@statements.size { is_agreed(@statements, @withdrawals, n) }

pub spec fn Debate.verdict_on(self, name: Name) -> Verdict? {
  @verdicts.get(number_of(@statements, name))
}
