// The parts of a meeting that the page is sent, or sends. See meeting.stet for why they're here.
import time
import ./item { Minutes, Terms }

pub data Timing { date: time.Date, length: Minutes }
pub type Outcome = finished | continuing

// What the chair goes by when they close or cancel a meeting.
pub data Progress { meeting_id: Text, has_started: Bool, outcomes: List<ItemOutcome> }

pub data ItemOutcome {
  item_id: Text,
  minutes: Minutes,
  outcome: Outcome?,
  next_step: Terms? = none,
}
