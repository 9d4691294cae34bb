// Lays out the agenda as plain text, for a terminal or a printer.
import printf
import unicode
import unicode/wrapping
import ./agenda { Item, Outlook }
import ./changes { Change }
import ./debate { Debate }
import ./paper { Mark, Paper }
import ./verdicts { Role, Verdict }

const page_width = 80

// `is_printed` says which statements are already on the page.
type Page { text: Text = "", is_printed: List<Bool> = [] }

// `changed` is none unless there's an earlier round to compare with.
pub fn write(papers: [Paper], joined: Debate, changed: List<Change>? = none) -> Text {
  // The changes are one more section, and alter nothing else.
  claim list_papers(papers) returns _
    and result
      == summary(list_papers(papers), joined) + changes_section(joined, changed) + body(joined)

  summary(list_papers(papers), joined) + changes_section(joined, changed) + body(joined)
}

pub fn list_papers(papers: [Paper]) -> List<Text> {
  claim result.strictly_sorted((a, b) => a < b)
  claim every each in papers { result.has(describe(each)) }
  claim every entry in result {
    any each in papers { describe(each) == entry }
  }

  var listed = papers.map(each => describe(each))
  listed.sort()
  listed.dedup()
  listed
}

fn describe(each: Paper) -> Text {
  count = each.marks.size + each.withdrawals.size
  "{each.file}: {each.author}, {count.with_noun("mark", "marks")}"
}

fn summary(listed: [Text], joined: Debate) -> Text {
  var page = Page {}
  page.line(0, "AGENDA")
  page.text.add("\n")
  for entry in listed { page.line(0, entry) }

  counted = Verdict.all.filter(verdict => verdict != :withdrawn or joined.verdicts.has(:withdrawn))
  counts =
    counted.map(verdict => "{joined.verdicts.count(each => each == verdict)} {adjective(verdict)}")
  page.line(0, "Statements: {counts.join(", ")}")
  page.text
}

fn changes_section(joined: Debate, changed: List<Change>?) -> Text {
  listed = changed else return ""
  var page = Page {}
  page.heading("CHANGES THIS ROUND")
  if listed.is_empty() { page.line(0, "None.") }
  for change in listed {
    lead = joined.statements[change.statement].lead()
    history = if change.was is some(was) { "was {adjective(was)}, now" } else { "new," }
    page.line(
      0,
      "{lead.name} ({lead.kind.name}): {history} {adjective(joined.verdicts[change.statement])}",
    )
  }

  page.text
}

fn body(joined: Debate) -> Text {
  var page = Page { is_printed: List.filled(joined.statements.size, false) }
  planned = agenda.plan(joined)
  page.heading("PROPOSALS")
  if planned.outlooks.is_empty() { page.line(0, "None is marked.") }
  for outlook in planned.outlooks { page.proposal(joined, outlook) }

  page.heading("OPEN DISAGREEMENTS")
  if planned.items.is_empty() { page.line(0, "None.") }
  for at, item in planned.items { page.item(joined, at + 1, item) }

  page.other_statements(joined)
  page.text
}

fn Page.proposal(edit self, joined: Debate, outlook: Outlook) {
  @in_full(0, joined, outlook.proposal)
  if joined.verdicts[outlook.proposal] == :withdrawn { return }

  challenges = outlook.challenges.map(challenge => {
    name = joined.statements[challenge.objection].name()
    if challenge.target == outlook.proposal { return "{name}" }
    "{name} (to its premise {joined.statements[challenge.target].name()})"
  })

  if challenges.is_empty() { @line(2, "No unanswered challenge.") }
  @list(2, "Unanswered challenges", challenges)
  @list(2, "Held up by", outlook.items.map(at => "item {at + 1}"))
}

fn Page.item(edit self, joined: Debate, item_number: Int, item: Item) {
  @text.add("\n")
  @line(0, "{item_number}. {title(joined, item.topic)}", hang: 3)
  @list(3, "Holds up", names(joined, item.holds_up))
  match item.topic {
    :deadlock(members) => for member in members { @in_full(3, joined, member) }
    :withdrawn(premise) => @in_full(3, joined, premise)
    :unanswered(target, objections) => {
      @in_full(3, joined, target)
      for objection in objections {
        // One objection can be in many items, and its links would swamp them.
        if @is_printed[objection] {
          @in_brief(3, joined, objection)
        } else {
          @in_full(3, joined, objection)
        }
      }
    }
  }
}

fn title(joined: Debate, topic: agenda.Topic) -> Text {
  match topic {
    :unanswered(target, _) => "Unanswered challenge to {joined.statements[target].name()}"
    :withdrawn(premise) => "Withdrawn premise: {joined.statements[premise].name()}"
    :deadlock([only]) => "Deadlock: {joined.statements[only].name()} depends on itself"
    :deadlock(members) => "Deadlock: {names(joined, members).join(", ")}"
  }
}

fn names(joined: Debate, numbers: [Size]) -> List<Text> {
  numbers.map(number => "{joined.statements[number].name()}")
}

fn Page.other_statements(edit self, joined: Debate) {
  for verdict in [Verdict.in_dispute, :defeated, :stands, :withdrawn] {
    var has_heading = false
    for number, each in joined.verdicts {
      if each != verdict or @is_printed[number] { continue }
      if not has_heading {
        @heading("OTHER STATEMENTS: {adjective(verdict).upper_ascii()}")
      }

      has_heading = true
      @in_full(0, joined, number)
    }
  }
}

// Prints a statement's verdict, words and author.
fn Page.in_brief(edit self, indent: Size, joined: Debate, number: Size) {
  lead = joined.statements[number].lead()
  @text.add("\n")
  @line(indent, "{lead.name} ({lead.kind.name}): {adjective(joined.verdicts[number])}")
  @line(indent + 2, "“{lead.words}”", hang: 1)
  @line(indent + 2, "— {source_of(lead)}")
  @is_printed[number] = true
}

// Also prints its repeats, and the links or withdrawals that its verdict comes from.
fn Page.in_full(edit self, indent: Size, joined: Debate, number: Size) {
  @in_brief(indent, joined, number)
  statement = joined.statements[number]
  for repeat in statement.marks[1..] {
    @line(indent + 2, "Also put as {repeat.name} by {source_of(repeat)}")
  }

  @list(indent + 2, "Against", Set.of(statement.lead().targets).keys().sorted())
  @list(indent + 2, "Needs", linked(joined, number, :premise))
  @list(indent + 2, "Objections", linked(joined, number, :objection))
  for mention in joined.mentions[number] {
    by = joined.withdrawals[mention.withdrawal]
    @line(indent + 2, "Withdrawn by {by.author}, {by.place()}: “{by.words}”")
  }
}

fn source_of(mark: Mark) -> Text { "{mark.author}, {mark.place()}" }

fn linked(joined: Debate, number: Size, role: Role) -> List<Text> {
  joined.links[number].filter(link => link.role == role).map(link => {
    "{joined.statements[link.source].name()} ({adjective(joined.verdicts[link.source])})"
  })
}

table adjective(verdict: Verdict) -> Str {
  :stands     => "standing"
  :defeated   => "defeated"
  :in_dispute => "in dispute"
  :withdrawn  => "withdrawn"
}

fn Page.heading(edit self, title: Str) { @text.add("\n\n{title}\n{"-".repeat(title.size)}\n") }

// Leaves out a list that's empty.
fn Page.list(edit self, indent: Size, label: Str, entries: [Text]) {
  if not entries.is_empty() { @line(indent, "{label}: {entries.join(", ")}") }
}

// All that comes from a paper passes through here, so a paper can't send commands to the terminal.
// If the line has to be wrapped, its later rows are indented by `hang` more.
fn Page.line(edit self, indent: Size, line: Str, hang: Size = 2) {
  rows = wrapping.at_spaces(
    printf.replace_control_chars(line),
    F64(page_width - indent - hang),
    word => F64(unicode.display_width(word)),
  )
  for at, row in rows {
    @text.add(" ".repeat(if at == 0 { indent } else { indent + hang }))
    @text.add("{row}\n")
  }
}
