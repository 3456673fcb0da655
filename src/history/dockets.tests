test "a federal docket number has one spelling" {
  spelling = each("1:24-cv-00101", "1:24-CV-101", "01:2024-cv-00101", "1:24-cv-00101-ABC-DE")
  expect normal_number(spelling) == "1:24-cv-00101"
}

test "the office, the kind of case and the defendant tell dockets apart" {
  expect normal_number("2:24-cv-101") == "2:24-cv-00101"
  expect normal_number("1:24-cr-101-ABC-2") == "1:24-cr-00101-2"
}

test "any other word with a digit is a docket number as it stands" {
  expect normal_number("CV-2024-0012") == "cv-2024-0012"
  expect normal_number(each("", "lead", "24 101")) is none
}

test "the list is sorted, and may have comments and leave out titles" {
  list = DocketList.parse("\u{feff}# ours\r\nNYSD | 1:24-cv-2\r\n\r\ncand|3:23-cv-9| A | B \r\n")
  expect list.all == [
    Docket { court: "cand", number: "3:23-cv-00009", title: "A | B" },
    Docket { court: "nysd", number: "1:24-cv-00002", title: "" },
  ]
  expect list.id("nysd", "1:24-cv-00002") == 1
  expect list.id("cand", "1:24-cv-00002") is none
}

test "a bad or repeated line is refused" {
  line = each("nysd 1:24-cv-2", "| 1:24-cv-2", "nysd | Alder v. Acme", "NYSD | 1:24-cv-00001")
  expect DocketList.parse("nysd | 1:24-cv-1\n{line}") fails BadLine { line_number: 2, .. }
}

test "a number gets its office only if one docket fits" {
  list = DocketList.parse("nysd | 1:24-cv-1\nnysd | 1:24-cv-2\nnysd | 7:24-cv-2")
  expect list.complete("nysd", "24-cv-00001") == "1:24-cv-00001"
  expect list.complete("nysd", "24-cv-00002") == "24-cv-00002"
  expect list.complete("cand", "24-cv-00001") == "24-cv-00001"
}
