// Finds the notices that a court has replaced, by mailing them again with another wording.
import printf
import time

// A copy of a filing, with its docket and its text as the report shows them.
pub data Version { docket: Text, day: time.Date?, text: Text }

pub fn Version.of(docket: Str, day: time.Date?, text: Str) -> Version {
  Version {
    docket: printf.replace_control_chars(docket),
    day,
    text: printf.replace_control_chars(text.words().list().join(" ")),
  }
}

// Returns whether each version of one filing is replaced by another. A filing may have thousands,
// so each is compared with just one.
pub fn find_replaced(versions: [Version]) -> List<Bool> {
  newest = newest_by_docket(versions)

  // What a docket's newest version can't replace has its text, so only another text can.
  rivals = newest_by_docket(versions.filter(it => newest.get(it.docket)?.text != it.text))
  versions.map(version => is_replaced_by(version, newest) or is_replaced_by(version, rivals))
}

// The last day on which a docket was mailed a text, and one of the texts of that day.
data Newest { day: time.Date, text: Text }

fn newest_by_docket(versions: [Version]) -> Map<Text, Newest> {
  var newest = Map<Text, Newest>()
  for version in versions {
    day = version.day else continue
    if version.text.is_empty() { continue }
    if newest.get(version.docket) is some(known) and known.day >= day { continue }
    newest[version.docket] = Newest { day, text: version.text }
  }

  newest
}

fn is_replaced_by(version: Version, newest: Map<Text, Newest>) -> Bool {
  version.day is some(day)
    and newest.get(version.docket) is some(later)
    and later.day > day
    and later.text != version.text
}
