// The event that's on the pad, from its first key until it's logged.
import calls
import ../../../share/events { Event, misfit, parse_shirt }
import ../../../share/match_time
import ../../../share/sports { Kind }
import ../../../share/terms { Terms }
import ./stopwatch { stopwatch }

// A screen makes one of these for its workbench, so that it can ask what's there before the list is
// finished.
pub helper event_in_hand() {
  // These hold text, so that a typing slip stays there to be mended.
  pub var time = ""
  pub var shirt = ""
  pub var kind: Kind? = none
  pub live is_empty = @time.is_blank() and @kind is none and @shirt.is_blank()

  // Whether the time came from the stopwatch. One that was typed by hand is never replaced.
  var is_stamped = false

  // Where typing goes on, after the focus has been elsewhere.
  var was_at_shirt = false
  pub live is_at_shirt = @was_at_shirt and not @is_empty

  pub fn type_time(typed: Str) {
    @time = typed
    (@is_stamped, @was_at_shirt) = (false, false)
  }

  pub fn type_shirt(typed: Str) {
    @shirt = typed
    @was_at_shirt = true
  }

  pub fn pick(picked: Kind, watch: stopwatch) {
    // A second kind begins a new event, so the shirt was a false start's.
    if @kind is not none { @shirt = "" }
    @kind = picked
    if watch.is_in_use and (@time.is_blank() or @is_stamped) {
      @time = if watch.stamp() is some(now) { "{now}" } else { "" }
      @is_stamped = true
    }

    @was_at_shirt = not @time.is_blank()
  }

  // Returns the event and empties the pad, or else fails with what the logger has to mend.
  pub fn finish(terms: Terms) -> Event {
    event = Event {
      at: match_time.parse(@time) else fail calls.invalid("Enter a clock time, such as 12:05."),
      kind: @kind else fail calls.invalid("Choose what happened."),
      shirt: parse_shirt(@shirt) else fail calls.invalid("Enter a shirt number from 1 to 99."),
    }

    if misfit(event, terms) is some(reason) { fail calls.invalid(reason) }
    (@time, @kind, @shirt) = ("", none, "")
    event
  }
}

pub const left_out = "An event on the pad hasn't been logged, and will be left out."

// The claim about handing in, in app.stet, rests on this.
pub fn holds_event(hand: event_in_hand) -> Bool { not hand.is_empty }

// For a question about finishing a list. Puts the warning before its detail, if one is needed.
pub fn with_warning(hand: event_in_hand, detail: Str) -> Text {
  if holds_event(hand) { "{left_out} {detail}" } else { detail }
}
