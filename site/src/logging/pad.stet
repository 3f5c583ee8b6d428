// The form on which events are logged: a button for each kind, a time and a shirt.
import ../../../share/events { Event }
import ../../../share/sports { Kind }
import ../../../share/terms { Terms }
import ../form_parts { Field }
import ./in_hand { event_in_hand }
import ./stopwatch { stopwatch }

const time_id = "pad-time"
const shirt_id = "pad-shirt"

// Goes to the field in which the event was left, or to Clock for a new one.
pub fn focus_field(hand: event_in_hand) {
  Window.focus(if hand.is_at_shirt { shirt_id } else { time_id })
}

pub fn pick(kind: Kind, hand: event_in_hand, watch: stopwatch) {
  hand.pick(kind, watch)
  focus_field(hand)
}

pub view Pad(terms: Terms, hand: event_in_hand, watch: stopwatch, on.log: Event) {
  <form
    class="card pad"
    aria-label="Log an event"
    on.submit={
      on.log(hand.finish(terms))
      focus_field(hand)
    }
  >
    <div class="kinds" role="group" aria-label="What happened">
      for choice in terms.sport.kinds() {
        <button
          type="button"
          aria-label={choice.label}
          aria-pressed={hand.kind == choice}
          on.click={pick(choice, hand, watch)}
        >
          {choice.label}
          <kbd class="wide-only">{choice.hotkey.upper_ascii()}</kbd>
        </button>
      }
    </div>
    <div class="pad-fields">
      <Field
        label="Clock"
        id={time_id}
        inputmode="numeric"
        autocomplete="off"
        placeholder="mm:ss"
        value={hand.time}
        on.input={hand.type_time(value)}
      />
      <Field
        label="Shirt"
        id={shirt_id}
        inputmode="numeric"
        autocomplete="off"
        placeholder="No."
        value={hand.shirt}
        on.input={hand.type_shirt(value)}
      />
      <button class="primary">"Log it"</button>
    </div>
    <small class="muted" class.wide-only={not watch.has_run_out}>
      if watch.has_run_out {
        "The stopwatch has reached the end of this match's clock, so it no longer fills in the time."
      } else if watch.is_in_use {
        "Press the event's letter as it happens, then type the shirt and press Enter. Space starts and pauses the stopwatch."
      } else {
        "Type the time (1205 will do for 12:05), the event's letter and the shirt, then press Enter. Or start the stopwatch with the recording, and it fills in the time."
      }
    </small>
  </form>
}
