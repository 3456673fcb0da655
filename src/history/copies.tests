import ./notices { FilingKey, Notice }

// Each docket is named for its id, and 0 leads 1 and 2. Each copy has one sentence.
fn ruling(copies: [(Text, List<Event>)]) -> Ruling {
  key = FilingKey { court: "c", sequence: 7, document: [3] }
  notices = copies.map(((docket, events)) => {
    Notice { number: 0, key, docket, statements: [Statement { mailed_under: docket, events }] }
  })

  combine(
    Filing { key, copies: notices },
    [0, 0, 0, 3, 4],
    DocketList.parse("c|0\nc|1\nc|2\nc|3\nc|4"),
  )
}

test "a filing has the events of all its copies, once each" {
  join: List<Event> = [:consolidation(this_case, "0")]
  expect ruling([("3", join), ("4", join), ("3", join)])
    == Ruling { events: [:consolidation("3", "0"), :consolidation("4", "0")] }
}

test "copies that word a severance differently are still weighed together" {
  short: List<Event> = [:severance(this_case, none)]
  long: List<Event> = [:severance(this_case, "0")]
  expect ruling([("1", short), ("2", long)]) == Ruling { is_unclear: true }
  expect ruling([("0", short), ("2", long)]) == Ruling { events: [:severance("2", "0")] }
}

test "the clerk is told of what only a copy that doesn't count orders" {
  leave: List<Event> = [:severance(this_case, none)]
  expect ruling([("0", leave + [:severance("1", none)]), ("2", leave)])
    == Ruling { events: [:severance("2", none)], is_unclear: true }
}

test "a member and its lead both move if their copies send them to different leads" {
  expect ruling([
    ("0", [:new_lead(this_case, none, "3")]),
    ("1", [:new_lead(this_case, none, "4")]),
  ]) == Ruling { events: [:new_lead("0", none, "3"), :new_lead("1", none, "4")] }
}
