// Lays out the agenda as plain text, for a terminal or a printer.
import printf
import unicode
import unicode/wrapping
import ./debate { Debate }
import ./paper { Mark, Paper }
import ./verdicts { Role, Verdict }

const page_width = 80

type Page { text: Text = "", is_quoted: List<Bool> }

pub fn write(papers: [Paper], joined: Debate) -> Text {
  var page = Page { is_quoted: List.filled(joined.statements.size, false) }
  page.line(0, "AGENDA")
  page.summary(papers, joined)

  page.heading("PROPOSALS")
  for number, statement in joined.statements {
    if statement.is_proposal() { page.statement(0, joined, number) }
  }

  page.other_statements(joined)
  page.text
}

fn Page.summary(edit self, papers: [Paper], joined: Debate) {
  var listed =
    papers.map(each => "{each.file}: {each.author}, {each.marks.size.with_noun("mark", "marks")}")
  listed.sort()
  listed.dedup()
  @text.add("\n")
  for entry in listed { @line(0, entry) }

  counts = Verdict.all.map(
    verdict => "{joined.verdicts.count(each => each == verdict)} {adjective(verdict)}"
  )
  @line(0, "Statements: {counts.join(", ")}")
}

fn Page.other_statements(edit self, joined: Debate) {
  for verdict in [Verdict.in_dispute, :defeated, :stands] {
    var has_heading = false
    for number, each in joined.verdicts {
      if each != verdict or @is_quoted[number] { continue }
      if not has_heading {
        @heading("OTHER STATEMENTS: {adjective(verdict).upper_ascii()}")
      }

      has_heading = true
      @statement(0, joined, number)
    }
  }
}

fn Page.statement(edit self, indent: Size, joined: Debate, number: Size) {
  statement = joined.statements[number]
  first = statement.marks[0]
  kind = if statement.is_proposal() { "proposal" } else { first.kind.name }
  @text.add("\n")
  @line(indent, "{first.name} ({kind}): {adjective(joined.verdicts[number])}")
  @line(indent + 2, "“{first.words}”", hang: 1)
  @line(indent + 2, "— {source_of(first)}")
  @is_quoted[number] = true

  for repeat in statement.marks[1..] {
    @line(indent + 2, "Also put as {repeat.name} by {source_of(repeat)}")
  }

  @list(indent + 2, "Against", Set.of(first.targets).keys().sorted())
  @list(indent + 2, "Needs", linked(joined, number, :premise))
  @list(indent + 2, "Objections", linked(joined, number, :objection))
}

fn source_of(mark: Mark) -> Text { "{mark.author}, {mark.file}:{mark.line}" }

fn linked(joined: Debate, number: Size, role: Role) -> List<Text> {
  joined.links[number].filter(link => link.role == role).map(link => {
    "{joined.statements[link.source].name()} ({adjective(joined.verdicts[link.source])})"
  })
}

table adjective(verdict: Verdict) -> Str {
  :stands     => "standing"
  :defeated   => "defeated"
  :in_dispute => "in dispute"
}

fn Page.heading(edit self, title: Str) { @text.add("\n\n{title}\n{"-".repeat(title.size)}\n") }

// Leaves out a list that's empty.
fn Page.list(edit self, indent: Size, label: Str, entries: [Text]) {
  if not entries.is_empty() { @line(indent, "{label}: {entries.join(", ")}") }
}

// All that comes from a paper passes through here, so a paper can't send commands to the terminal.
// If the line has to be wrapped, its later rows are indented by `hang` more.
fn Page.line(edit self, indent: Size, line: Str, hang: Size = 2) {
  rows = wrapping.at_spaces(
    printf.replace_control_chars(line),
    F64(page_width - indent - hang),
    word => F64(unicode.display_width(word)),
  )
  for at, row in rows {
    @text.add(" ".repeat(if at == 0 { indent } else { indent + hang }))
    @text.add("{row}\n")
  }
}
