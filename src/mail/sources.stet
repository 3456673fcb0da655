// A notice may say what its filing orders in its own text, and again in each docket sheet's row.
import history/notices { Event, Remark }
import history/stamps { has_stamp }
import ./sheets { Row }
import ./wording { Wording, read_events }
import ./wording/docket_numbers { Context }

// A docket sheet's row for the filing. "This case" in it is the sheet's docket, if it names one.
pub data SheetRow { docket: Text?, row: Row }

// One of those texts, and what it says.
pub data Source { text: Text, said: Wording }

// Reads the notice's own text, and then each row.
pub fn read_sources(own_text: Str, rows: [SheetRow], context: Context) -> List<Source> {
  var sources: List<Source> = [Source { text: own_text, said: read_events(own_text, context) }]
  for SheetRow { docket, row } in rows {
    text = if context.stands { row.text } else { row.text_with_stamp() }
    mailed_under = context.dockets.complete(context.court, docket else context.mailed_under)
    sources.push(Source { text, said: read_events(text, Context { ..context, mailed_under }) })
  }

  sources
}

// A notice with no text of its own is shown with a row's.
pub fn shown_text(sources: [Source]) -> Str {
  sources.first_where(source => not source.text.is_empty())?.text else ""
}

// Returns the texts that have a stamp and aren't shown, once each.
pub fn stamped_rows(sources: [Source]) -> List<Text> {
  shown = shown_text(sources)
  var rows = List<Text>()
  for source in sources {
    if source.text != shown and has_stamp(source.text) { rows.push_unique(source.text) }
  }

  rows
}

// The `stamped` rows get no remark, since whether they're quoted depends on the other copies.
pub fn remarks_on(sources: [Source], stamped: [Text]) -> List<Remark> {
  shown = shown_text(sources)
  var remarks = List<Remark>()
  for at, source in sources {
    if source.text != shown and not stamped.has(source.text) and says_more(source, sources[..at]) {
      remarks.push(:row_differs(source.text))
    }

    if source.said.is_unclear() { remarks.push_unique(:unclear_order) }
  }

  remarks
}

fn says_more(source: Source, earlier: [Source]) -> Bool {
  known = Set.of(earlier.flat_map(it => it.events()))
  source.said.is_unclear() or source.events().any(event => not known.has(event))
}

fn Source.events(self) -> List<Event> {
  @said.statements.flat_map(statement => statement.resolved())
}
