// Reads a text as the whole reader does, for the tests of each of its steps.
import history/dockets { DocketList }
import history/notices { Event }
import ../shorthand { in_full }
import ../wording { read_events }
import ./docket_numbers { Context }

// What a text says by itself, if "this case" is the docket that it was mailed under.
pub data Reading { events: List<Event> = [], is_unclear: Bool = false }

pub fn read_in(text: Str, context: Context) -> Reading {
  said = read_events(text, context)
  Reading {
    events: said.statements.flat_map(statement => statement.resolved()),
    is_unclear: said.is_unclear(),
  }
}

// The dockets are A1, B2, L3 and M4, and the notice is mailed under A1.
pub fn read(text: Str, mailed_under: Str = "a1") -> Reading {
  dockets = DocketList.parse("c|A1\nc|B2\nc|L3\nc|M4")
  read_in(text, Context { dockets, court: "c", mailed_under })
}

// Here #102 stands for 1:24-cv-102, and the dockets are 101 to 106.
pub fn read_federal(text: Str) -> Reading {
  dockets = DocketList.parse(List.filled_by(6, at => "c|1:24-cv-{101 + at}").join("\n"))
  context = Context { dockets, court: "c", mailed_under: "1:24-cv-00101" }
  read_in(in_full(text), context)
}

pub fn moved(reading: Reading) -> List<Int> {
  reading.events.filter_map(event => (try event.member()).last_bytes(3).to_int())
}
