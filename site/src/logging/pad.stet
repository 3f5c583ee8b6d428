// The pad on which events are logged. It's made for the keyboard: 1205, S, 9 and Enter log a shot
// by number 9 at 12:05. With the stopwatch running, S, 9 and Enter are enough.
import calls
import page
import ../../../share/events { Event, misfit, parse_shirt }
import ../../../share/match_time
import ../../../share/sports { Kind }
import ../../../share/terms { Terms }
import ../layout { Field }
import ./keys { KeyArea }
import ./stopwatch { Stopwatch, stopwatch }

pub const left_out = "An event on the pad hasn't been logged, and will be left out."

// Whether there's a pad on the screen with a time, a kind or a shirt on it.
pub fn holds_event() -> Bool { page.exists(".pad.in-hand") }

// For a question about finishing a list. Puts the warning before its detail, if one is needed.
pub fn with_warning(detail: Str) -> Text {
  if holds_event() { "{left_out} {detail}" } else { detail }
}

// The children are drawn beside the pad, and its keys work among them too.
pub view Pad(terms: Terms, on.log: Event, children: view()) {
  // These hold text, so that a typing slip stays there to be mended.
  var time = ""
  var shirt = ""
  var kind: Kind? = none

  // Whether the time came from the stopwatch. One that was typed by hand is never replaced.
  var is_stamped = false
  live watch = stopwatch(terms)
  live is_empty = @time.is_blank() and @kind is none and @shirt.is_blank()

  // Where the event in hand goes on, after the focus has been elsewhere.
  var is_at_shirt = false

  fn focus_field() {
    Window.focus(if @is_at_shirt and not @is_empty { "pad-shirt" } else { "pad-time" })
  }

  fn toggle_watch() {
    @watch.toggle()
    focus_field()
  }

  fn pick(picked: Kind) {
    // A second kind begins a new event, so the shirt was a false start's.
    if @kind is not none { @shirt = "" }
    @kind = picked
    if @watch.is_in_use and (@time.is_blank() or @is_stamped) {
      @time = if @watch.stamp() is some(now) { "{now}" } else { "" }
      @is_stamped = true
    }

    @is_at_shirt = not @time.is_blank()
    focus_field()
  }

  // No field takes letters or spaces, so those work as shortcuts while someone is typing.
  fn press(key: KeyEvent) {
    if key.key == " " {
      key.prevent_default()
      if not key.repeat { @watch.toggle() }
      return
    }

    if key.ctrl or key.alt or key.meta { return }
    if not key.in_text_field and is_for_field(key) { return focus_field() }
    picked = terms.sport.kinds().first_where(it => it.hotkey == key.key.lower_ascii()) else return
    key.prevent_default()
    pick(picked)
  }

  fn log() {
    event = Event {
      at: match_time.parse(@time) else fail calls.invalid("Enter a clock time, such as 12:05."),
      kind: @kind else fail calls.invalid("Choose what happened."),
      shirt: parse_shirt(@shirt) else fail calls.invalid("Enter a shirt number from 1 to 99."),
    }

    if misfit(event, terms) is some(reason) { fail calls.invalid(reason) }
    on.log(event)
    (@time, @kind, @shirt) = ("", none, "")
    focus_field()
  }

  <KeyArea class="workbench" on.keydown={press(event)}>
    <div class="stack">
      <Stopwatch watch={@watch} on.toggle={toggle_watch()}/>
      <form
        class="card pad"
        class.in-hand={not @is_empty}
        aria-label="Log an event"
        on.submit={log()}
      >
        <div class="kinds" role="group" aria-label="What happened">
          for choice in terms.sport.kinds() {
            <button
              type="button"
              aria-label={choice.label}
              aria-pressed={@kind == choice}
              on.click={pick(choice)}
            >
              {choice.label}
              <kbd class="wide-only">{choice.hotkey.upper_ascii()}</kbd>
            </button>
          }
        </div>
        <div class="pad-fields">
          <Field
            label="Clock"
            id="pad-time"
            inputmode="numeric"
            autocomplete="off"
            placeholder="mm:ss"
            value={edit @time}
            on.input={(@is_stamped, @is_at_shirt) = (false, false)}
          />
          <Field
            label="Shirt"
            id="pad-shirt"
            inputmode="numeric"
            autocomplete="off"
            placeholder="No."
            value={edit @shirt}
            on.input={@is_at_shirt = true}
          />
          <button class="primary">"Log it"</button>
        </div>
        <small class="muted" class.wide-only={not @watch.has_run_out}>
          if @watch.has_run_out {
            "The stopwatch has reached the end of this match's clock, so it no longer fills in the time."
          } else if @watch.is_in_use {
            "Press the event's letter as it happens, then type the shirt and press Enter. Space starts and pauses the stopwatch."
          } else {
            "Type the time (1205 will do for 12:05), the event's letter and the shirt, then press Enter. Or start the stopwatch with the recording, and it fills in the time."
          }
        </small>
      </form>
    </div>
    children()
  </KeyArea>
}

// A key lands in whichever field has the focus once its handlers have run. A button keeps its
// Enter.
fn is_for_field(key: KeyEvent) -> Bool {
  match key.key {
    "Enter" => key.target_is_self
    "Backspace" | ":" | "." => true
    else => key.key.parse_digits(10) is not none
  }
}
