// The lines that are marked CHECK: which of them a notice gets, in what order, and their words.
// README.md tells the clerk what to do about each, so keep the two alike.
import history/copies { Ruling }
import history/notices { Notice, Remark }

// Something that didn't stop a notice from being placed, but that the clerk should look at.
pub type Mark =
  | remark(Remark)
  | withdrawn_order
  | doubtful_lead(Text)
  | outside_group(docket: Text)
  | unlisted(docket: Text)
  | replaced

pub fn Mark.words(self) -> Text {
  match self {
    :remark(:unreadable_sheet) => "its docket sheet can't be read"
    :remark(:no_one_row) => "its docket sheet has no one entry for this filing"
    :remark(:row_differs(row)) => "its docket sheet says: {row}"
    :remark(:unclear_order) =>
      "it may order a consolidation, severance or reassignment that isn't shown"
    :withdrawn_order => "it may have been entered in error, so its order isn't shown"
    :doubtful_lead(lead) => "only the order of the words makes {lead} the lead"
    :outside_group(docket) => "{docket} wasn't in this group then"
    :unlisted(docket) => "{docket} isn't on the docket list"
    :replaced => "a later notice replaces it"
  }
}

// Returns the marks for what a copy and its filing say. It mustn't be a notice that's replaced.
pub fn wording_marks(notice: Notice, ruling: Ruling) -> List<Mark> {
  ignores_wording = ruling.has_withdrawn_order or ruling.is_corrected
  var marks = List<Mark>()
  for remark in notice.remarks {
    if remark != :unclear_order or not ignores_wording { marks.push(:remark(remark)) }
  }

  if ruling.has_withdrawn_order {
    for row in notice.stamped_rows { marks.push(:remark(:row_differs(row))) }
    marks.push(:withdrawn_order)
  }

  if ruling.is_unclear { marks.push_unique(:remark(:unclear_order)) }
  for lead in ruling.doubtful_leads { marks.push(:doubtful_lead(lead)) }
  marks
}
