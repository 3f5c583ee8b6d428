// What the server refuses with, where the page has to know it too.

pub const barred_reason =
  "You were a senior and could see this match's reference list, so you can't log it."

pub const locked_reason = "You've handed this log in, so it's locked."

// The code of the refusal that tells the page to list an event's waiting appeals again.
pub const no_longer_waiting = "no_longer_waiting"
