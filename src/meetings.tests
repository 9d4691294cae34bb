// A sample debate in which members repeat objections and withdraw statements, and a slow model of
// its printed agenda. The model follows NOTES.md, and shares nothing with the program.
import random
import ./paper
import ./samples { Number, Sample, as_printed, beyond }

pub type Member = Int where 0 <= it < 4
pub type Naming = same | earlier | later

// A repeat. `naming` says how its name sorts beside the original's.
pub data Echo {
  original: Number,
  member: Member,
  naming: Naming,
  kind: paper.Kind,
  is_shouted: Bool,
}

// One mark of statement `number`.
data Written {
  number: Number,
  member: Member,
  line: Int,
  kind: Text,
  name: Text,
  premises: List<Text>,
  targets: List<Text>,
  words: Text,
}

fn Written.source(self) -> Text { "Member {@member}, p{@member}:{@line}" }

fn Written.mark(self) -> Text {
  links = @premises.map(name => " needs {name}") + @targets.map(name => " against {name}")
  "\{{@kind} {@name}{links.join("")}: {@words}}\n"
}

// One withdrawal of statement `number`. They come after a paper's other marks.
data Retraction { number: Number, member: Member, name: Text }

pub type Meeting {
  sample: Sample,
  verdicts: List<Text>,
  written: List<Written> = [],
  retractions: List<Retraction> = [],
}

pub fn Meeting.new(sample: Sample, echoes: [Echo], withdrawn: [Number] = []) -> Meeting {
  verdicts = sample.verdicts(withdrawn).map(each => as_printed(each))
  var meeting = Meeting { sample, verdicts }
  for n in samples.all() {
    kind = if sample.is_proposal(n) { paper.Kind.proposal } else { :claim }
    meeting.add(Echo { original: n, member: Member(n % 3), naming: :same, kind, is_shouted: false })
  }

  for echo in echoes {
    if not sample.targets(echo.original).is_empty() { meeting.add(echo) }
  }

  // Each mark's author withdraws it, by the statement's newest name.
  for number in withdrawn {
    name = meeting.link_name(number, :later)
    for each in meeting.marks(number) {
      meeting.retractions.push(Retraction { number, member: each.member, name })
    }
  }

  meeting
}

fn Meeting.add(edit self, echo: Echo) {
  n = echo.original
  var written = Written {
    number: n,
    member: echo.member,
    line: 2 + @written.count(each => each.member == echo.member),
    kind: echo.kind.name,
    name: match echo.naming {
      :same => "s{n}"
      :earlier => "e{@written.size}"
      :later => "z{@written.size}"
    },
    premises: @sample.premises(n).map(m => @link_name(m, echo.naming)),
    targets: @sample.targets(n).map(m => @link_name(m, echo.naming)),
    words: if echo.is_shouted { "WORDS OF {n}." } else { "Words of {n}." },
  }

  // A second name for a proposal would be refused, so that repeat is put as a claim.
  is_proposed_otherwise =
    @written.any(each => each.number == n and each.kind == "proposal" and each.name != written.name)
  if written.kind == "proposal" and is_proposed_otherwise { written.kind = "claim" }

  @written.push(written)
}

// A repeat with a new name also links to the newest names.
fn Meeting.link_name(self, n: Number, naming: Naming) -> Text {
  if naming != :same and @written.last_where(each => each.number == n) is some(newest) {
    return newest.name
  }

  "s{n}"
}

fn Meeting.marks_by(self, member: Int) -> List<Text> {
  @written.filter(each => each.member == member).map(each => each.mark())
    + @retractions
      .filter(each => each.member == member)
      .map(each => "\{withdraw {each.name}: Not {each.number}.}\n")
}

pub fn Meeting.papers(self) -> List<paper.Paper> {
  List.filled_by(4, member => {
    paper.read("p{member}", "Author: Member {member}\n" + @marks_by(member).join("Some prose. "))
  })
}

const margins: List<Text> = [">", "> ", ">> ", " \t> > "]

// The same papers, but each ends by quoting some of the marks and withdrawals, wrapped afresh.
pub fn Meeting.quoting_papers(self, seed: u64) -> List<paper.Paper> {
  var generator = random.new(seed)
  marks =
    List.filled_by(4, member => @marks_by(member).map(mark => "{mark.trim()}")).flat_map(own => own)
  List.filled_by(4, member => {
    var text = "Author: Member {member}\n{@marks_by(member).join("")}> Author: Member 0\n>"
    for mark in marks.filter(_ => generator.below(2) == 0) {
      for word in mark.words() {
        gap = if generator.below(3) == 0 { "\n" + margins[generator.below(4)] } else { " " }
        text.add(gap + word)
      }
    }

    paper.read("p{member}", text)
  })
}

fn Meeting.withdrawals(self, n: Number) -> Text {
  var lines = ""
  for member in 0..4 {
    for at, mark in @marks_by(member) {
      if mark.contains(": Not {n}.") {
        lines.add(" Withdrawn by Member {member}, p{member}:{2 + at}: “Not {n}.”")
      }
    }
  }

  lines
}

fn Meeting.is_withdrawn(self, n: Number) -> Bool { @verdicts[n] == "withdrawn" }
fn Meeting.has_fallen(self, n: Number) -> Bool { @verdicts[n] == "defeated" or @is_withdrawn(n) }

// The one whose words are printed comes first.
fn Meeting.marks(self, n: Number) -> List<Written> {
  var marks = @written
    .filter(each => each.number == n)
    .sorted_by(each => (each.name[..], each.member, each.line))
  if marks.find_where(each => each.kind == "proposal") is some(at) {
    proposal = marks.remove(at)
    marks.insert(0, proposal)
  }

  marks
}

fn Meeting.name(self, n: Number) -> Text { @marks(n)[0].name }

fn Meeting.by_name(self, numbers: [Number]) -> List<Number> {
  numbers.sorted_by(n => @marks(n).map(each => each.name).sorted())
}

fn Meeting.is_proposal(self, n: Number) -> Bool {
  @written.any(each => each.number == n and each.kind == "proposal")
}

fn labeled(label: Str, entries: [Text]) -> Text {
  if entries.is_empty() { "" } else { " {label}: {entries.join(", ")}" }
}

fn Meeting.in_brief(self, n: Number) -> Text {
  first = @marks(n)[0]
  "{first.name} ({first.kind}): {@verdicts[n]} “{first.words}” — {first.source()}"
}

fn Meeting.in_full(self, n: Number) -> Text {
  marks = @marks(n)
  @in_brief(n)
    + marks[1..].map(each => " Also put as {each.name} by {each.source()}").join("")
    + labeled("Against", marks[0].targets.sorted())
    + labeled("Needs", @with_verdicts(@sample.premises(n)))
    + labeled("Objections", @with_verdicts(@sample.objections(n)))
    + @withdrawals(n)
}

fn Meeting.with_verdicts(self, numbers: [Number]) -> List<Text> {
  @by_name(numbers).map(n => "{@name(n)} ({@verdicts[n]})")
}

// Nearest first. Unlike the program, this looks under premises that stand too.
fn Meeting.challenges(self, proposal: Number) -> List<Text> {
  var under: List<Number> = [proposal], found = List<Text>(), at = 0
  while at < under.size {
    target = under[at]
    note = if target == proposal { "" } else { " (to its premise {@name(target)})" }
    for objection in @by_name(@sample.objections(target)) {
      if not @has_fallen(objection) { found.push("{@name(objection)}{note}") }
    }

    for premise in @by_name(@sample.premises(target)) {
      if not @is_withdrawn(premise) { under.push_unique(premise) }
    }

    at += 1
  }

  found
}

data Disagreement {
  title: Text,
  subjects: List<Number>,
  objections: List<Number>,
  holds_up: List<Number>,
}

fn Meeting.waits_on(self, n: Number) -> List<Number> {
  if @is_withdrawn(n) { return [] }
  @sample.premises(n).filter(m => @verdicts[m] != "standing")
    + @sample.objections(n).filter(m => not @has_fallen(m))
}

fn Meeting.still_needs(self, n: Number) -> Set<Number> {
  beyond(n, m => if @is_withdrawn(m) { [] } else { @sample.premises(m) })
}

fn Meeting.disagreements(self, proposals: [Number]) -> List<Disagreement> {
  steps = samples.all().map(n => @waits_on(n))
  awaited = samples.all().map(n => beyond(n, m => steps[m]))
  disputed =
    samples.all().map(n => beyond(n, m => steps[m].filter(k => @verdicts[k] == "in dispute")))

  var unanswered = List<Disagreement>(), deadlocks = List<Disagreement>()
  var premises = List<Disagreement>()
  for n in @by_name(samples.all()) {
    if @is_withdrawn(n) {
      holds_up = proposals.filter(m => @still_needs(m).has(n))
      title = "Withdrawn premise: {@name(n)}"
      if holds_up.size > 0 {
        premises.push(Disagreement { title, subjects: [n], objections: [], holds_up })
      }

      continue
    }

    holds_up = proposals.filter(m => m == n or awaited[m].has(n))
    objections = @by_name(@sample.objections(n).filter(m => @verdicts[m] == "standing"))
    if objections.size > 0 and holds_up.size > 0 {
      title = "Unanswered challenge to {@name(n)}"
      unanswered.push(Disagreement { title, subjects: [n], objections, holds_up })
    }

    subjects = @by_name(samples.all().filter(m => disputed[n].has(m) and disputed[m].has(n)))
    if subjects.first() == n {
      ending = if subjects.size == 1 { " depends on itself" } else { "" }
      title = "Deadlock: {subjects.map(m => @name(m)).join(", ")}{ending}"
      deadlocks.push(Disagreement { title, subjects, objections: [], holds_up })
    }
  }

  (unanswered + premises + deadlocks).sorted_by(each => -each.holds_up.size)
}

fn Meeting.summary(self) -> Text {
  papers = List.filled_by(4, member => {
    count = @marks_by(member).size
    "p{member}: Member {member}, {count.with_noun("mark", "marks")}"
  })

  counts = ["standing", "defeated", "in dispute"].map(
    verdict => "{@verdicts.count(each => each == verdict)} {verdict}"
  )
  withdrawn = samples.all().count(n => @is_withdrawn(n))
  ending = if withdrawn > 0 { ", {withdrawn} withdrawn" } else { "" }
  papers.join(" ") + labeled("Statements", counts) + ending
}

fn heading(title: Str) -> Text { "{title} {"-".repeat(title.size)}" }

// The paragraphs that should be printed, each on one line.
pub fn Meeting.agenda(self) -> List<Text> {
  numbers = @by_name(samples.all())
  proposals = numbers.filter(n => @is_proposal(n))
  items = @disagreements(proposals)

  var page: List<Text> = ["AGENDA", @summary()], shown = Set.of(proposals)
  page.push(heading("PROPOSALS") + if proposals.is_empty() { " None is marked." } else { "" })
  for n in proposals {
    if @is_withdrawn(n) {
      page.push(@in_full(n))
      continue
    }

    var held_by = List<Text>()
    for at, item in items {
      if item.holds_up.has(n) { held_by.push("item {at + 1}") }
    }

    challenges = labeled("Unanswered challenges", @challenges(n))
    outlook = if challenges.is_empty() { " No unanswered challenge." } else { challenges }
    page.push(@in_full(n) + outlook + labeled("Held up by", held_by))
  }

  page.push(heading("OPEN DISAGREEMENTS") + if items.is_empty() { " None." } else { "" })
  for at, item in items {
    page.push("{at + 1}. {item.title}" + labeled("Holds up", item.holds_up.map(n => @name(n))))
    page.extend(item.subjects.map(n => @in_full(n)))
    page.extend(item.objections.map(n => if shown.has(n) { @in_brief(n) } else { @in_full(n) }))
    shown.extend(item.subjects + item.objections)
  }

  for verdict in ["in dispute", "defeated", "standing", "withdrawn"] {
    others = numbers.filter(n => @verdicts[n] == verdict and not shown.has(n))
    if others.size > 0 {
      page.push(heading("OTHER STATEMENTS: {verdict.upper_ascii()}"))
    }

    page.extend(others.map(n => @in_full(n)))
  }

  page
}
