// An event in a match, as a senior or a trainee logs it.
import ./match_time { MatchTime }
import ./sports { Kind }
import ./terms { Terms }

pub type Shirt = Int where 1 <= it <= 99, "Enter a shirt number from 1 to 99."

pub fn parse_shirt(text: Str) -> Shirt? { Shirt.of(try text.trim().parse_digits(10)) }

pub data Event { at: MatchTime, kind: Kind, shirt: Shirt }

// An event in somebody's list. The page picks its id, so that sending it again can't add it twice.
pub data Entry { key id: Int, event: Event }

pub fn Event.describe(self) -> Text { "{@kind.label} by {@shirt} at {@at}" }

// Events in the same second go by their shirts, so the order of typing never changes a mark.
pub fn in_time_order(events: [Event]) -> List<Event> {
  claim is_permutation(result, events)
  claim is_in_time_order(result)
  claim every i in 1..result.size {
    if result[i - 1].at == result[i].at { result[i - 1].shirt <= result[i].shirt }
  }

  events.sorted_by(event => (event.at.seconds, event.shirt, Int(event.kind)))
}

pub proof fn typing_order_is_ignored(typed: [Event], retyped: [Event]) {
  require is_permutation(typed, retyped)
  claim in_time_order(typed) == in_time_order(retyped)

  permutation_sorted(
    in_time_order(typed),
    in_time_order(retyped),
    (a, b) => (a.at.seconds, a.shirt, Int(a.kind)) < (b.at.seconds, b.shirt, Int(b.kind)),
  )
}

pub spec fn is_in_time_order(events: [Event]) -> Bool {
  every later in 0..events.size {
    every earlier in 0..later { events[earlier].at.seconds <= events[later].at.seconds }
  }
}

// Returns why this event can't be logged under these terms, or none if it can.
pub fn misfit(event: Event, terms: Terms) -> Text? {
  claim (result is none) == fits(event, terms)

  if not terms.covers(event.at) {
    return "{event.at} is outside this match's clock, which runs from {terms.stretch()}."
  }

  if not terms.sport.kinds().has(event.kind) {
    return "{terms.sport.label} has no “{event.kind.label}” to log."
  }

  none
}

pub spec fn fits(event: Event, terms: Terms) -> Bool {
  terms.from_minute * 60 <= event.at.seconds <= terms.to_minute * 60
    and terms.sport.kinds().has(event.kind)
}

test "an event has to be on the match's clock, ends included, and part of its sport" {
  half = Terms { sport: :football, from_minute: 45, to_minute: 60, tolerance: 3 }
  shot = Event { at: MatchTime { seconds: each(2_700, 3_600) }, kind: :shot, shirt: 9 }
  expect misfit(shot, half) is none
  expect misfit(Event { ..shot, at: MatchTime { seconds: each(2_699, 3_601) } }, half) is not none
  expect misfit(Event { ..shot, kind: :lineout }, half) == "Football has no “Lineout” to log."
}
