// margin PAPER... [--new PAPER...]
//
// Reads the papers, and prints the agenda. Exits with 1 if a paper has a mistake, with 2 for a
// wrong command line or a paper that can't be read, and with 3 if the agenda couldn't be written.
import cli
import io
import printf
import ./changes { Change }
import ./debate
import ./paper { Mistake, Paper }
import ./report

// Joins discussion papers, and prints an agenda of their open disagreements.
//
// Each paper is a text file with a line such as "Author: Ane", and marks in its prose:
//   {proposal buy needs cheap: We should buy the press.}
//   {claim cheap: It costs half as much as a new one.}
//   {objection rust against cheap: It has rust that we'd pay to repair.}
//   {rebuttal paint against rust: That's only paint.}
//   {withdraw rust: Ane has convinced me.}
//
// To quote another member, begin each line with >. The mark stays theirs:
//   > {objection rust against cheap: It has rust that
//   > we'd pay to repair.}
//
// To see what changed in a second round:
//   margin round1/*.txt --new round2/*.txt
data Options { arguments: List<Argument> }
  where arguments.size > 0, "too few arguments for PAPER...: expected at least 1",
    arguments.count(each => each is :new) <= 1, "--new was given twice",
    arguments.first() is not some(:new) and arguments.last() is not some(:new),
    "--new needs a paper on each side"

type Argument =
  | paper(cli.File)
  | new  // the papers after this are this round's

Options is cli.Cli
Argument is cli.Cli { paper as "PAPER", new as "--new" }

fn Options.files(self) -> List<cli.File> {
  claim every each in @arguments {
    if each is :paper(file) {
      any listed in result { identical(listed, file) }
    }
  }

  claim result.size == @arguments.count(each => each is :paper(_))

  @arguments.filter_map(each => match each {
    :paper(file) => file
    :new => none
  })
}

// How many papers come before --new. It's none without that option.
fn Options.earlier_count(self) -> Size? { @arguments.find_where(each => each is :new) }

// The library's help says that any option in a list can be repeated, but --new can't.
fn report_usage(e: cli.Error) -> u8 {
  claim e.reason == :help or (last cli.report returned code and result == code)

  if e.reason != :help { return cli.report(e) }
  for line in e.help {
    Console.print(line.unquoted().replace(" (can be repeated)", ""))
  }

  0
}

fn read_paper(file: cli.File) -> Paper { paper.read(file.text(), io.read_text(file.path())) }

fn read_papers(files: [cli.File]) -> List<Paper> {
  // No file is skipped, even one that can't be read.
  claim if succeeds {
    result.size == files.size and every at, file in files { result[at].file == file.text() }
  }

  files.map(file => read_paper(file))
}

fn print_agenda(papers: [Paper], joined: debate.Debate, changed: List<Change>?) {
  claim if succeeds { io.printed() == report.write(papers, joined, changed).bytes }

  io.with_stdout(add => add(report.write(papers, joined, changed)))
}

fn print_mistakes(mistakes: [Mistake]) {
  for mistake in mistakes {
    io.print_error(printf.replace_control_chars("{mistake.file}:{mistake.line}: {mistake.message}"))
  }
}

fn main() -> u8 {
  // The agenda is that of all the papers, and is only printed if they could be joined.
  claim before print_agenda(listed, shown, _) {
    (last read_papers returned all and all == listed)
      and any debate.join(given) returned made { given == listed and identical(made, shown) }
  }

  // It has changes just with --new, and they're from the debate of the papers before that.
  claim before print_agenda(listed, shown, changed) {
    last cli.read<Options> returned options
      and if options.earlier_count() is some(count) {
        count <= listed.size
          and last debate.join(given) returned earlier
          and given == listed[..count]
          and last changes.between(first, second) returned found
          and identical(first, earlier)
          and identical(second, shown)
          and changed == found
      } else {
        changed is none
      }
  }

  claim before read_papers(files) {
    last cli.read<Options> returned given and identical(files, given.files())
  }

  claim never uses Stdout except [print_agenda, cli.read, report_usage]

  // Apart from --help, it only exits with 0 once the agenda is written.
  claim result != 0
    or (report_usage called and read_papers never called)
    or (print_agenda never failed and print_agenda.calls.size == 1)

  options = cli.read<Options>("margin", prints_help: false) catch e { return report_usage(e) }
  papers = read_papers(options.files()) catch e { return io.report(2, "margin: {e}") }

  joined = debate.join(papers) catch refused {
    print_mistakes(refused.mistakes)
    count = refused.mistakes.size.with_noun("mistake", "mistakes")
    io.print_error("margin: no agenda, because of {count}")
    return 1
  }

  var changed: List<Change>? = none
  if options.earlier_count() is some(count) {
    earlier = debate.join(papers[..count]) catch refused {
      print_mistakes(refused.mistakes)
      io.print_error("margin: the earlier papers have no agenda of their own")
      return 1
    }

    changed = changes.between(earlier, joined)
  }

  print_agenda(papers, joined, changed) catch e {
    return io.report(3, "margin: the agenda is incomplete: {e}")
  }

  0
}
