// What the clerk says that a filing orders, whatever its wording.
pub module

import ./notices { Event, FilingKey }

pub type Action =
  | order(Event)
  | nothing
  | stands  // Its stamp is about something else. That says nothing of what it orders.

// One line of the clerk's file. `text` is the whole line, trimmed.
pub data Correction { line_number: Int, text: Text, key: FilingKey, action: Action }

pub fn Correction.event(self) -> Event? {
  claim every event: Event { (result == event) == (@action == :order(event)) }

  if @action is :order(event) { event } else { none }
}
