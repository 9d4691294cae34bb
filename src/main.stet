// margin PAPER...
//
// Reads the papers, and prints the agenda. Exits with 1 if a paper has a mistake, with 2 for a
// wrong command line or a paper that can't be read, and with 3 if the agenda couldn't be written.
import cli
import io
import printf
import ./debate
import ./paper { Mistake, Paper }
import ./report

// Joins discussion papers, and prints an agenda of their open disagreements.
//
// Each paper is a text file with a line such as "Author: Ane", and marks in its prose:
//   {proposal buy needs cheap: We should buy the press.}
//   {claim cheap: It costs half as much as a new one.}
//   {objection rust against cheap: It has rust that we'd pay to repair.}
//   {rebuttal paint against rust: That's only paint.}
data Options { papers: Files }

type Files = List<cli.File> where it.size > 0

Options is cli.Cli { papers as "PAPER" }

fn read_paper(file: cli.File) -> Paper { paper.read(file.text(), io.read_text(file.path())) }

fn print_mistakes(mistakes: [Mistake]) {
  for mistake in mistakes {
    io.print_error(printf.replace_control_chars("{mistake.file}:{mistake.line}: {mistake.message}"))
  }

  io.print_error("margin: no agenda, because of {mistakes.size.with_noun("mistake", "mistakes")}")
}

fn main() -> u8 {
  options = cli.read<Options>("margin") catch e { return cli.report(e) }
  papers = options.papers.map(file => read_paper(file)) catch e {
    return io.report(2, "margin: {e}")
  }

  joined = debate.join(papers) catch refused {
    print_mistakes(refused.mistakes)
    return 1
  }

  io.with_stdout(add => add(report.write(papers, joined))) catch e {
    return io.report(3, "margin: the agenda is incomplete: {e}")
  }

  0
}
