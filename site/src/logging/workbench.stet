// Where seniors and trainees type in a list: the stopwatch, the pad and the events so far. It's
// made for the keyboard: 1205, S, 9 and Enter log a shot by number 9 at 12:05. With the stopwatch
// running, S, 9 and Enter are enough.
import icons { Icon }
import ../../../share/events { Entry }
import ../../../share/terms { Terms }
import ./entry_table { EntryTable }
import ./in_hand { event_in_hand }
import ./keys { AsideButton, KeyArea }
import ./outbox
import ./pad { Pad }
import ./paste_dialog { PasteDialog }
import ./sheet_calls { SheetId }
import ./stopwatch { Stopwatch, stopwatch }

pub view Workbench(sheet: SheetId, terms: Terms, entries: List<Entry>, hand: event_in_hand) {
  live watch = stopwatch(terms)
  var is_pasting = false

  // A time or a shirt has no use for Space or a kind's letter, so those are shortcuts even in a
  // field. Any other letter is typed as usual.
  fn route(key: KeyEvent) {
    if key.key == " " {
      key.prevent_default()
      if not key.repeat { @watch.toggle() }
      return
    }

    if key.ctrl or key.alt or key.meta { return }
    if not key.in_text_field and is_for_field(key) { return pad.focus_field(hand) }
    kind = terms.sport.kinds().first_where(it => it.hotkey == key.key.lower_ascii()) else return
    key.prevent_default()
    pad.pick(kind, hand, @watch)
  }

  if @is_pasting {
    <PasteDialog sheet={sheet} terms={terms} on.close={@is_pasting = false}/>
  }
  <KeyArea class="workbench" on.keydown={route(event)}>
    <div class="stack">
      <Stopwatch
        watch={@watch}
        on.toggle={
          @watch.toggle()
          pad.focus_field(hand)
        }
      />
      <Pad
        terms={terms}
        hand={hand}
        watch={@watch}
        on.log={outbox.send(sheet, outbox.new_entry(value))}
      />
    </div>
    <div class="stack">
      <div class="row">
        <h2>{entries.size.with_noun("event", "events")}</h2>
        <span class="muted">"Latest first"</span>
        <AsideButton class="ghost small end" on.press={@is_pasting = true}>
          <Icon name={icons.clipboard_paste}/>"Paste a list"
        </AsideButton>
      </div>
      <EntryTable sheet={sheet} terms={terms} entries={entries}/>
    </div>
  </KeyArea>
}

// A key lands in whichever field has the focus once its handlers have run. A button keeps its
// Enter.
fn is_for_field(key: KeyEvent) -> Bool {
  match key.key {
    "Enter" => key.target_is_self
    "Backspace" | ":" | "." => true
    else => key.key.parse_digits(10) is not none
  }
}
