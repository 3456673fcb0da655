// A slow, plain model of a whole run, written from README.md and NOTES.md. It calls none of the
// program's code, and looks up who is joined in the stays that it would print.
import ./drawn { Act, Fix, Mail, Sentence, courts, listed, this }

data Stay { member: Int, lead: Int, joined: Int, left: Int? }
data Entry { group: Int, sequence: Int }

// What a sentence says of one docket.
data Step { verb: drawn.Verb, member: Int, from: Int?, to: Int? }

// A sentence, and the docket that "this case" would be.
data Said { docket: Int, sentence: Sentence }

data Court { name: Text, stays: List<Stay> = [], entries: List<Entry> = [], facts: List<Text> = [] }

// Returns what the report has to say, one fact to a line, sorted.
pub fn facts(mails: [Mail], fixes: [Fix] = []) -> List<Text> {
  var all = List<Text>()
  for at, fix in fixes {
    if not mails.any(mail => names(fix, mail)) { all.push("line {at + 1} matches no filing") }
  }

  for name in courts {
    var court = Court { name }
    own = mails.filter(mail => mail.court == name)
    for key in Set.of(own.map(mail => (mail.sequence, mail.document))).keys().sorted() {
      court.file(own.filter(mail => (mail.sequence, mail.document) == key), fixes)
    }

    for Stay { member, lead, joined, left } in court.stays {
      count =
        court.entries.count(it => it.group == lead and joined <= it.sequence < (left else 999))
      end = if left is some(at) { "left at {at}" } else { "still joined" }
      all.push("{name} {lead} leads {member}, joined at {joined}, {end}: {count}")
    }

    all.append(court.facts)
  }

  all.sorted()
}

fn names(fix: Fix, mail: Mail) -> Bool {
  fix.court == mail.court and fix.sequence == mail.sequence and fix.document == mail.document
}

// Drawn pages are worded alike exactly if they're equal, and none is empty.
pub fn is_replaced(mail: Mail, mails: [Mail]) -> Bool {
  day = mail.day else return false
  mails.any(other => {
    (other.court, other.sequence, other.document) == (mail.court, mail.sequence, mail.document)
      and other.text.docket == mail.text.docket
      and other.day is some(later)
      and later > day
      and other.text != mail.text
  })
}

fn step_of(act: Act) -> Step? {
  match act {
    :join(member, lead) => Step { verb: :consolidated, member, from: none, to: lead }
    :sever(member) => Step { verb: :severed, member, from: none, to: none }
    :move(member, lead) => Step { verb: :reassigned, member, from: none, to: lead }
    :assign(_) | :nothing | :stands => none
  }
}

fn Court.lead(self, docket: Int) -> Int {
  @stays.first_where(stay => stay.member == docket and stay.left is none)?.lead else docket
}

fn Court.file(edit self, mails: [Mail], fixes: [Fix]) {
  copies = mails.filter(mail => not is_replaced(mail, mails))
  sequence = copies[0].sequence
  filing = "Sequence {sequence}, document {copies[0].document}"
  pages = copies.flat_map(mail => mail.pages())
  lines = List.filled_by(fixes.size, at => at + 1).filter(line => names(fixes[line - 1], copies[0]))
  acts = lines.map(line => fixes[line - 1].act)
  replacing = acts.filter(act => act != :stands)
  is_stamped = mails.flat_map(mail => mail.pages()).any(page => page.stamp is not none)
  is_withdrawn = is_stamped and not acts.has(:stands)
  (steps, is_unclear) = if is_withdrawn {
    (List<Step>(), false)
  } else if replacing.is_empty() {
    @weigh(copies)
  } else {
    (replacing.filter_map(act => step_of(act)), false)
  }

  unclear = if is_unclear { copies.size } else { 0 }
  has_order = not replacing.is_empty() or pages.any(page => not page.sentences.is_empty())
  withdrawn = if is_withdrawn and has_order and not acts.has(:nothing) { copies.size } else { 0 }
  marks = "{mails.size - copies.size} replaced, {unclear} unclear, {withdrawn} withdrawn"
  notices = "{mails.size} notices, {marks}, lines {lines}"
  refusal = "{@name} refuses {filing}: {notices}"

  dockets = listed(@name)
  mailed = copies.map(it => it.text.docket).filter(it => dockets.has(it)).map(it => @lead(it))
  after = @after(steps) else return @facts.push(refusal)
  moved = dockets.filter(docket => after[docket] != @lead(docket))
  groups = Set.of(mailed + moved.map(it => @lead(it)) + moved.map(it => after[it]))
  if mailed.is_empty() or @entries.any(it => it.sequence == sequence and groups.has(it.group)) {
    return @facts.push(refusal)
  }

  home = moved.filter(it => after[it] != it).map(it => after[it]).min()
    else moved.map(it => @lead(it)).min()
    else mailed.filter(it => @stays.any(stay => stay.lead == it and stay.left is none)).min()
    else mailed.filter(it => @stays.any(stay => stay.lead == it)).min()
    else mailed.sorted()[0]
  @facts.push("{@name} {home} has {filing}: {notices}")
  for group in groups { @entries.push(Entry { group, sequence }) }
  for edit stay in @stays {
    if moved.has(stay.member) and stay.left is none { stay.left = sequence }
  }

  for member in moved.filter(it => after[it] != it) {
    @stays.push(Stay { member, lead: after[member], joined: sequence, left: none })
  }
}

// Returns each listed docket's lead after an order, or none if the order is impossible.
fn Court.after(self, steps: [Step]) -> Map<Int, Int>? {
  dockets = listed(@name)
  for step in steps {
    if not [step.member, step.from else step.member, step.to else step.member].all(
      it => dockets.has(it)
    ) {
      return none
    }

    is_member = @lead(step.member) != step.member
    if (step.verb == :severed or step.from is not none) and not is_member { return none }
    if step.from is some(from) and from != @lead(step.member) { return none }
  }

  severed = steps.filter(step => step.verb == :severed).map(step => step.member)
  kept = Map.of(dockets, it => (it, if severed.has(it) { it } else { @lead(it) }))
  joins = steps.filter(step => step.to is not none)
  after = Map.of(dockets, docket => {
    join = joins.first_where(it => it.member == docket)
      else joins.first_where(it => it.member == kept[docket])
    (docket, join?.to else kept[docket])
  })

  for step in joins {
    to = try step.to
    if after[step.member] != to or after[to] != to { return none }
    is_taken = kept[step.member] != step.member and after[kept[step.member]] != to
    if step.verb == :consolidated and (is_taken or kept[to] != to) { return none }
  }

  after
}

fn Said.moves_this(self, verb: drawn.Verb) -> Bool {
  @sentence.verb == verb and @sentence.members.has(this)
}

// Returns what a filing orders, and whether a sentence is left to the clerk.
fn Court.weigh(self, copies: [Mail]) -> (List<Step>, Bool) {
  said = copies.flat_map(mail => mail.pages()).flat_map(page => {
    page.sentences.map(sentence => Said { docket: page.docket, sentence })
  })

  holders = copies.map(it => it.text.docket) + said.map(it => it.docket)
  by_members = said.filter(it => @lead(it.docket) != it.docket)
  leavers = Set.of(by_members.filter(it => it.moves_this(:severed)).map(it => it.docket))
  moves = said.filter(it => it.moves_this(:reassigned) and it.sentence.to != it.docket)
  member_moves = moves.filter(it => by_members.has(it))

  var counted = List<Said>(), ignored = List<Said>(), is_unclear = false
  for it in said {
    Sentence { members, from, to, .. } = it.sentence
    lead = @lead(it.docket)
    is_shared = member_moves.any(
      member => member.sentence.to == to and moves.any(group => {
        group.docket == @lead(member.docket)
          and group.sentence.to == to
          and group.sentence.from is none
      })
    )

    if it.moves_this(:severed) and leavers.size > 1
        or it.moves_this(:reassigned)
          and (is_shared or Set.of(member_moves.map(move => move.docket)).size > 1) {
      is_unclear = true
    } else if it.moves_this(:severed) and leavers.size == 1 and not leavers.has(it.docket) {
      ignored.push(it)
    } else if (from == this or to == this)
        and (members.has(it.docket)
          or from == it.docket
          or to == it.docket
          or lead != it.docket and holders.has(lead)) {
      ignored.push(it)
    } else {
      counted.push(it)
    }
  }

  ordered = counted.flat_map(it => it.steps())
  is_lost = ignored.flat_map(it => it.steps()).any(it => it.member != this and not ordered.has(it))
  steps = counted.flat_map(it => it.steps().map(step => step.under(it.docket)))
  (steps.filter(step => step.from != step.member and step.to != step.member), is_unclear or is_lost)
}

fn Said.steps(self) -> List<Step> {
  @sentence.members.map(member => Step {
    verb: @sentence.verb,
    member,
    from: @sentence.from,
    to: @sentence.to,
  })
}

fn Step.under(self, docket: Int) -> Step {
  Step {
    verb: @verb,
    member: if @member == this { docket } else { @member },
    from: if @from == this { docket } else { @from },
    to: if @to == this { docket } else { @to },
  }
}
