// New entries are saved in the background, so that a logger never has to wait between events. One
// that can't be saved stays here until it's sent again or discarded, even on another screen.
import calls
import router
import ../../../share/events { Entry, Event }
import ../../../src/logs
import ../../../src/references

// Whose list of which match.
pub type SheetId = reference(match_id: Text) | log(match_id: Text)

// `problem` is none while it's on its way.
data Unsaved { sheet: SheetId, entry: Entry, problem: Text? = none }

var unsaved: List<Unsaved> = []

// A link asks too, since other screens don't show these, and after a deploy it reloads the page.
task ask_before_losing {
  run while not @unsaved.is_empty()

  await router.ask_before_leaving("Some events that you logged haven't been saved. Leave anyway?")
}

pub fn new_entry(event: Event) -> Entry { Entry { id: Random.below(1 << 50), event } }

pub fn waiting(sheet: SheetId) -> List<Entry> {
  @unsaved.filter(it => it.sheet == sheet).map(it => it.entry)
}

pub fn is_all_saved(sheet: SheetId) -> Bool { waiting(sheet).is_empty() }

pub fn check_all_saved(sheet: SheetId) {
  if not is_all_saved(sheet) {
    fail calls.invalid("Some of this list's events haven't been saved. Save or discard them first.")
  }
}

pub fn problems(sheet: SheetId) -> List<Text> {
  @unsaved.filter(it => it.sheet == sheet).filter_map(it => it.problem)
}

pub action send(sheet: SheetId, entry: Entry) {
  overlap if running

  forget(entry.id)
  @unsaved.push(Unsaved { sheet, entry })
  await save(sheet, [entry]) catch error {
    for edit it in @unsaved {
      if it.entry.id == entry.id { it.problem = error.message }
    }

    return
  }

  forget(entry.id)
}

pub fn send_again(sheet: SheetId) {
  for failed in @unsaved.filter(it => it.sheet == sheet and it.problem is not none) {
    send(sheet, failed.entry)
  }
}

pub fn discard_failed(sheet: SheetId) {
  @unsaved.retain(it => it.sheet != sheet or it.problem is none)
}

pub fn save(sheet: SheetId, entries: List<Entry>) {
  match sheet {
    :reference(match_id) => await Server.references.add(match_id, entries)
    :log(match_id) => await Server.logs.add(match_id, entries)
  }
}

fn forget(id: Int) { @unsaved.retain(it => it.entry.id != id) }
