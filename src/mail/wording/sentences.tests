test "a sentence ends at a period, but not at an abbreviation" {
  expect split_sentences("See No. 5 (Alder v. Acme). So ordered; [7] filed")
    == [["See", "No.", "5", ",", "Alder", "v.", "Acme", ","], ["So", "ordered", ";", "7", "filed"]]
}
