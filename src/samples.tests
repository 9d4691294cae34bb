// Generated debates for tests, with a slow model of the spec that shares nothing with the program.
import random
import ./paper

pub const count = 8
pub type Number = Int where 0 <= it < count
pub type Declared = proposal(Number) | needs(Number, Number) | against(Number, Number)

// Statement n is named "s{n}", and is in paper n % 3.
pub data Sample { declared: List<Declared> }

// Up to four proposals, and one or two links for each statement.
pub fn tangled(seed: u64) -> Sample {
  var generator = random.new(seed), declared = List<Declared>()
  for _ in 0..4 { declared.push(:proposal(Number(generator.below(count)))) }
  for _ in 0..count + generator.below(count) {
    (n, m) = (Number(generator.below(count)), Number(generator.below(count)))
    declared.push(if generator.below(2) == 0 { :needs(n, m) } else { :against(n, m) })
  }

  Sample { declared }
}

pub fn Sample.is_proposal(self, n: Number) -> Bool { @declared.has(:proposal(n)) }

pub fn Sample.premises(self, n: Number) -> List<Number> {
  all().filter(m => @declared.has(:needs(n, m)))
}

pub fn Sample.targets(self, n: Number) -> List<Number> {
  all().filter(m => @declared.has(:against(n, m)))
}

pub fn Sample.objections(self, n: Number) -> List<Number> {
  all().filter(m => @declared.has(:against(m, n)))
}

pub fn all() -> List<Number> { List.filled_by(count, n => Number(n)) }

pub fn Sample.mark(self, n: Number, name: Str) -> Text {
  var heading = if @is_proposal(n) { "proposal {name}" } else { "claim {name}" }
  for premise in @premises(n) { heading.add(" needs s{premise}") }
  for target in @targets(n) { heading.add(" against s{target}") }
  "\{{heading}: Words of {n}.}\n"
}

pub fn Sample.papers(self) -> List<paper.Paper> {
  List.filled_by(3, number => {
    marks = all().filter(n => n % 3 == number).map(n => @mark(n, "s{n}"))
    paper.read("p{number}", "Author: Member {number}\n" + marks.join("Some prose. "))
  })
}

pub fn Sample.verdicts(self, withdrawn: [Number] = []) -> List<Text> {
  var standing = Set<Number>(), defeated = Set.of(withdrawn)
  for _ in all() {
    for n in all().filter(n => not withdrawn.has(n)) {
      premises = @premises(n)
      objections = @objections(n)
      if premises.all(m => standing.has(m)) and objections.all(m => defeated.has(m)) {
        _ = standing.add(n)
      }

      if premises.any(m => defeated.has(m)) or objections.any(m => standing.has(m)) {
        _ = defeated.add(n)
      }
    }
  }

  all().map(n => if withdrawn.has(n) {
    "withdrawn"
  } else if standing.has(n) {
    "stands"
  } else if defeated.has(n) {
    "defeated"
  } else {
    "in_dispute"
  })
}

// One of those verdicts, as the agenda should print it.
pub fn as_printed(verdict: Str) -> Text { verdict.replace("stands", "standing").replace("_", " ") }

// Everything that's one or more steps from `start`, the slow way.
pub fn beyond(start: Number, step: fn(Number) -> List<Number>) -> Set<Number> {
  var found = Set.of(step(start))
  for _ in all() {
    for n in found.keys() { found.extend(step(n)) }
  }

  found
}
