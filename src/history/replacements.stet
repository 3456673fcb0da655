// Finds the notices that a court has replaced, by mailing them again with another wording.
import time
import text/display { as_quoted, printable }

// A copy of a filing, with its docket and its text as the report shows them.
pub data Version { docket: Text, day: time.Date?, text: Text }

pub fn Version.of(docket: Str, day: time.Date?, text: Str) -> Version {
  claim result.day == day

  Version { docket: printable(docket), day, text: as_quoted(text) }
}

// The rule, for two versions of one filing.
pub spec fn Version.replaces(self, other: Version) -> Bool {
  @docket == other.docket
    and @day is some(day)
    and other.day is some(other_day)
    and day > other_day
    and @text != other.text
    and @text != ""
}

// Returns whether each version of one filing is replaced by another. A filing may have thousands,
// so each is compared with just one.
pub fn find_replaced(versions: [Version]) -> List<Bool> {
  claim result.size == versions.size
  claim every at, version in versions { result[at] == versions.any(it => it.replaces(version)) }

  // Some version is always left to stand for the filing.
  claim versions.is_empty() or result.has(false)

  newest = newest_by_docket(versions)

  // What a docket's newest version can't replace has its text, so only another text can.
  rivals = newest_by_docket(versions.filter(it => newest.get(it.docket)?.text != it.text))
  versions.map(version => is_replaced_by(version, newest) or is_replaced_by(version, rivals))
}

// The last day on which a docket was mailed a text, and one of the texts of that day.
data Newest { day: time.Date, text: Text }

spec fn are_newest(newest: Map<Text, Newest>, versions: [Version]) -> Bool {
  (every docket, last in newest {
    last.text != ""
      and versions.any(it => it.docket == docket and it.day == last.day and it.text == last.text)
  })
    and every version in versions {
      if version.day is some(day) and version.text != "" {
        newest.get(version.docket) is some(last) and last.day >= day
      }
    }
}

fn newest_by_docket(versions: [Version]) -> Map<Text, Newest> {
  claim are_newest(result, versions)

  var newest = Map<Text, Newest>()
  for at, version in versions {
    invariant are_newest(newest, versions[..at])

    day = version.day else continue
    if version.text.is_empty() { continue }
    if newest.get(version.docket) is some(known) and known.day >= day { continue }
    newest[version.docket] = Newest { day, text: version.text }
  }

  newest
}

fn is_replaced_by(version: Version, newest: Map<Text, Newest>) -> Bool {
  version.day is some(day)
    and newest.get(version.docket) is some(later)
    and later.day > day
    and later.text != version.text
}
