// lineage MAILBOX DOCKETS [--corrections FILE]
import cli
import io
import system
import history/corrections { Correction }
import history/dockets { BadLine, DocketList }
import history/lineage
import history/stamps { filings_that_stand }
import mail/correction_files { parse_corrections }
import mail/mailboxes { Mailbox }
import report/reports

// Rebuilds the history of consolidated cases from their filing notices. Exits with 1 if any notice
// contradicts it, or any correction matches no filing.
data Options {
  mailbox: cli.FileOrDash,  // an mbox file of notices, or - for standard input
  dockets: cli.File,        // the known dockets, one on each line: COURT | DOCKET NUMBER | TITLE
  corrections: cli.File?,   // what filings order: COURT | SEQUENCE | DOCUMENT | ACTION | NOTE
}

Options is cli.Cli {
  mailbox as "MAILBOX", dockets as "DOCKETS", corrections as "--corrections FILE"
}

// The run couldn't start. The message is for the user.
data BadInput { message: Text }

fn parse_file<T: Owned>(file: cli.File, parse: fn(Str) -> T fails BadLine) -> T {
  text = io.read_text(file.path()) catch e { fail BadInput { message: e.unquoted() } }
  parse(text) catch BadLine { line_number, problem } {
    fail BadInput { message: "{file.text()}: line {line_number}: {problem}" }
  }
}

fn read_dockets(file: cli.File) -> DocketList { parse_file(file, text => DocketList.parse(text)) }

fn read_corrections(given: cli.File?, dockets: DocketList) -> List<Correction> {
  file = given else return []
  parse_file(file, text => parse_corrections(text, dockets))
}

fn read_mailbox(file: cli.FileOrDash, dockets: DocketList, corrections: [Correction]) -> Mailbox {
  {
    var reader = io.reader_or_stdin(file.path())
    Mailbox.read(dockets, filings_that_stand(corrections), () => reader.next())
  } catch e {
    message: Text = match e {
      io.Error(problem) => problem.unquoted()
      else => "{file.text()}: {e}"
    }

    fail BadInput { message }
  }
}

fn refuse(input: BadInput) -> u8 {
  io.report(2, "lineage: {system.unquoted_line(input.message)}")
}

fn main() -> u8 {
  options = cli.read<Options>("lineage") catch e { return cli.report(e) }
  dockets = read_dockets(options.dockets) catch e { return refuse(e) }
  corrections = read_corrections(options.corrections, dockets) catch e { return refuse(e) }
  mailbox = read_mailbox(options.mailbox, dockets, corrections) catch e { return refuse(e) }

  history = lineage.rebuild(dockets, mailbox.notices, corrections)
  io.write_stdout(reports.render(dockets, mailbox, history)) catch e {
    return io.report(3, "lineage: the report is incomplete: {e}")
  }

  is_consistent = history.rejected.is_empty() and mailbox.unreadable.is_empty()
  if is_consistent and history.unmatched.is_empty() { 0 } else { 1 }
}
