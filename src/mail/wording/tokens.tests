import history/dockets { DocketList }
import ./sentences { split_sentences }

fn tokens_of(text: Str, mailed_under: Str = "1:24-cv-00002") -> List<Token> {
  dockets = DocketList.parse("nysd | 1:24-cv-1\nnysd | 1:24-cv-2\nnysd | CV-0007")
  context = Context { dockets, court: "nysd", mailed_under }
  split_sentences(text).flat_map(sentence => tokens_in(tokenize(sentence, context)))
}

test "a docket is found however it's written" {
  text = each("1:24-cv-1.", "Case No. 1:24-CV-00001-ABC", "No.24-cv-1", "this case 1:24-cv-1")
  expect tokens_of(text) == [:docket("1:24-cv-00001")]
  expect tokens_of("this action") == [:docket(this_case)]
  expect tokens_of("CV-0007") == [:docket("cv-0007")]
}

test "an unlisted docket is found by its form, and other numbers aren't dockets" {
  expect tokens_of("9:99-cv-9") == [:docket("9:99-cv-00009")]
  expect tokens_of("CV-0008", "cv-0007") == [:docket("cv-0008")]
  expect tokens_of(each("04-Mar-2024", "2024-03-04", "12-1", "30-day")) == [:other]
}

test "an action that's taken is told from one that's only spoken of" {
  expect tokens_of("are hereby SEVERED").last() == :passive(:sever)
  expect tokens_of("ORDER severing").last() == :active(:sever)
  expect tokens_of("granting [4] Motion to Sever").last() == :active(:sever)
  expect tokens_of("the consolidated complaint") == [:other, :other]

  text = each("Motion to Sever", "granting leave to file motion to sever", "[4] Order severing")
  expect tokens_of(text).last() == :mention
}

test "a judge's name ends where the sentence goes on" {
  expect tokens_of("to Magistrate Judge Ann B. Lee for trial")
    .has(:judge("Magistrate Judge Ann B. Lee"))
  expect tokens_of("TO THE HON. ANN LEE FOR TRIAL").has(:judge("HON. ANN LEE"))
}
