// margin PAPER...
//
// Reads the papers, and prints the agenda. Exits with 1 if a paper has a mistake, with 2 for a
// wrong command line or a paper that can't be read, and with 3 if the agenda couldn't be written.
import cli
import io
import printf
import ./debate
import ./paper { Mistake, Paper }
import ./report

// Joins discussion papers, and prints an agenda of their open disagreements.
//
// Each paper is a text file with a line such as "Author: Ane", and marks in its prose:
//   {proposal buy needs cheap: We should buy the press.}
//   {claim cheap: It costs half as much as a new one.}
//   {objection rust against cheap: It has rust that we'd pay to repair.}
//   {rebuttal paint against rust: That's only paint.}
data Options { papers: Files }

type Files = List<cli.File> where it.size > 0

Options is cli.Cli { papers as "PAPER" }

fn read_paper(file: cli.File) -> Paper { paper.read(file.text(), io.read_text(file.path())) }

fn read_papers(files: [cli.File]) -> List<Paper> {
  // No file is skipped, even one that can't be read.
  claim if succeeds {
    result.size == files.size and every at, file in files { result[at].file == file.text() }
  }

  files.map(file => read_paper(file))
}

fn print_agenda(papers: [Paper], joined: debate.Debate) {
  claim if succeeds { io.printed() == report.write(papers, joined).bytes }

  io.with_stdout(add => add(report.write(papers, joined)))
}

fn print_mistakes(mistakes: [Mistake]) {
  for mistake in mistakes {
    io.print_error(printf.replace_control_chars("{mistake.file}:{mistake.line}: {mistake.message}"))
  }

  io.print_error("margin: no agenda, because of {mistakes.size.with_noun("mistake", "mistakes")}")
}

fn main() -> u8 {
  // The agenda is that of all the papers, and is only printed if they could be joined.
  claim before print_agenda(listed, shown) {
    (last read_papers returned all and all == listed)
      and any debate.join(given) returned made { given == listed and identical(made, shown) }
  }

  claim before read_papers(files) {
    last cli.read<Options> returned given and identical(files, given.papers)
  }

  claim never uses Stdout except [print_agenda, cli.read, cli.report]

  // Apart from --help, it only exits with 0 once the agenda is written.
  claim result != 0
    or (cli.report called and read_papers never called)
    or (print_agenda never failed and print_agenda.calls.size == 1)

  options = cli.read<Options>("margin") catch e { return cli.report(e) }
  papers = read_papers(options.papers) catch e { return io.report(2, "margin: {e}") }

  joined = debate.join(papers) catch refused {
    print_mistakes(refused.mistakes)
    return 1
  }

  print_agenda(papers, joined) catch e {
    return io.report(3, "margin: the agenda is incomplete: {e}")
  }

  0
}
