fn notice(number: Int, docket: Str, court: Str, sequence: Int, document: Int) -> Notice {
  Notice { number, docket, key: FilingKey { court, sequence, document: [document] } }
}

fn numbers(filings: [Filing]) -> List<List<Int>> {
  filings.map(filing => filing.copies.map(each_copy => each_copy.number))
}

test "notices are one filing whichever docket they were mailed under" {
  filings = collate([notice(1, "a1", "nysd", 7, 3), notice(2, "b2", "nysd", 7, 3)])
  expect numbers(filings) == [[1, 2]]
}

test "another court, sequence number or document is another filing" {
  other = each(
    notice(2, "a1", "txed", 7, 3),
    notice(2, "a1", "nysd", 8, 3),
    notice(2, "a1", "nysd", 7, 4),
  )
  expect numbers(collate([notice(1, "a1", "nysd", 7, 3), other])) == [[1], [2]]
}

test "filings are in order of sequence number, and then of document" {
  filings = collate([
    notice(1, "a1", "nysd", 100, 1),
    notice(2, "a1", "nysd", 9, 10),
    notice(3, "a1", "nysd", 9, 2),
  ])
  expect numbers(filings) == [[3], [2], [1]]
}
