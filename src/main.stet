// lineage DOCKETS
import cli
import io
import system
import history/dockets { BadLine, DocketList }

// Checks a list of known dockets.
data Options {
  dockets: cli.File,  // the known dockets, one on each line: COURT | DOCKET NUMBER | TITLE
}

Options is cli.Cli { dockets as "DOCKETS" }

// The run couldn't start. The message is for the user.
data BadInput { message: Text }

fn read_dockets(file: cli.File) -> DocketList {
  text = io.read_text(file.path()) catch e { fail BadInput { message: e.unquoted() } }
  DocketList.parse(text) catch BadLine { line_number, problem } {
    fail BadInput { message: "{file.text()}: line {line_number}: {problem}" }
  }
}

fn main() -> u8 {
  options = cli.read<Options>("lineage") catch e { return cli.report(e) }
  dockets = read_dockets(options.dockets) catch e {
    return io.report(2, "lineage: {system.unquoted_line(e.message)}")
  }

  Console.print(dockets.all.size.with_noun("docket", "dockets"))
  0
}
