// lineage MAILBOX DOCKETS
import cli
import io
import system
import history/dockets { BadLine, DocketList }
import history/lineage
import mail/mailboxes { Mailbox }
import report/reports

// Rebuilds the history of consolidated cases from their filing notices. Exits with 1 if any notice
// contradicts it.
data Options {
  mailbox: cli.FileOrDash,  // an mbox file of notices, or - for standard input
  dockets: cli.File,        // the known dockets, one on each line: COURT | DOCKET NUMBER | TITLE
}

Options is cli.Cli { mailbox as "MAILBOX", dockets as "DOCKETS" }

// The run couldn't start. The message is for the user.
data BadInput { message: Text }

fn read_dockets(file: cli.File) -> DocketList {
  text = io.read_text(file.path()) catch e { fail BadInput { message: e.unquoted() } }
  DocketList.parse(text) catch BadLine { line_number, problem } {
    fail BadInput { message: "{file.text()}: line {line_number}: {problem}" }
  }
}

fn read_mailbox(file: cli.FileOrDash, dockets: DocketList) -> Mailbox {
  {
    var reader = io.reader_or_stdin(file.path())
    Mailbox.read(dockets, () => reader.next())
  } catch e {
    message: Text = match e {
      io.Error(problem) => problem.unquoted()
      else => "{file.text()}: {e}"
    }

    fail BadInput { message }
  }
}

fn refuse(input: BadInput) -> u8 {
  io.report(2, "lineage: {system.unquoted_line(input.message)}")
}

fn main() -> u8 {
  options = cli.read<Options>("lineage") catch e { return cli.report(e) }
  dockets = read_dockets(options.dockets) catch e { return refuse(e) }
  mailbox = read_mailbox(options.mailbox, dockets) catch e { return refuse(e) }

  history = lineage.rebuild(dockets, mailbox.notices)
  io.write_stdout(reports.render(dockets, mailbox, history)) catch e {
    return io.report(3, "lineage: the report is incomplete: {e}")
  }

  if history.rejected.is_empty() and mailbox.unreadable.is_empty() { 0 } else { 1 }
}
