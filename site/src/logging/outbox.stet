// New entries are saved in the background, so that a logger never has to wait between events. One
// that can't be saved stays here until it's sent again or discarded, even on another screen.
import calls
import router
import ../../../share/events { Entry, Event }
import ./sheet_calls { SheetId }

// `problem` is none until a try has failed, and then stays while the next is on its way.
data Unsaved { sheet: SheetId, entry: Entry, is_sending: Bool = true, problem: Text? = none }

var unsaved: List<Unsaved> = []

// Each list's match, as its screen last showed it. The server may no longer be able to say.
var titles = Map<SheetId, Text>()

// A link asks too, since after a deploy it reloads the page.
task ask_before_losing {
  run while not @unsaved.is_empty()

  await router.ask_before_leaving("Some events that you logged haven't been saved. Leave anyway?")
}

// Ids come from so wide a range that two pages won't pick the same one. It ends well below 2^53, up
// to which JavaScript's numbers are exact, so a pasted list can count on from any of them.
pub fn new_id() -> Int { Random.below(1 << 50) }

pub fn new_entry(event: Event) -> Entry { Entry { id: new_id(), event } }

pub fn waiting(sheet: SheetId) -> List<Entry> {
  @unsaved.filter(it => it.sheet == sheet).map(it => it.entry)
}

pub fn is_all_saved(sheet: SheetId) -> Bool { waiting(sheet).is_empty() }

pub fn check_all_saved(sheet: SheetId) {
  if not is_all_saved(sheet) {
    fail calls.invalid("Some of this list's events haven't been saved. Save or discard them first.")
  }
}

pub fn remember_title(sheet: SheetId, title: Str) { @titles[sheet] = title }

// The events of one list that couldn't be saved. `problem` is the latest one's.
pub data Failure { key sheet: SheetId, title: Text?, count: Int, problem: Text, is_retrying: Bool }

pub fn failures() -> List<Failure> {
  var by_sheet = Map<SheetId, Failure>()
  for it in @unsaved {
    problem = it.problem else continue
    earlier = by_sheet.get(it.sheet)
    by_sheet[it.sheet] = Failure {
      sheet: it.sheet,
      title: @titles.get(it.sheet),
      count: (earlier?.count else 0) + 1,
      problem,
      is_retrying: it.is_sending or earlier?.is_retrying == true,
    }
  }

  by_sheet.values()
}

pub action send(sheet: SheetId, entry: Entry) {
  overlap if running

  if @unsaved.find_where(it => it.entry.id == entry.id) is some(position) {
    @unsaved[position].is_sending = true
  } else {
    @unsaved.push(Unsaved { sheet, entry })
  }

  await sheet_calls.add(sheet, [entry]) catch error {
    for edit it in @unsaved {
      if it.entry.id == entry.id {
        it.is_sending = false
        it.problem = error.message
      }
    }

    return
  }

  forget(entry.id)
}

pub fn send_again(sheet: SheetId) {
  for failed in @unsaved.filter(it => it.sheet == sheet and not it.is_sending) {
    send(sheet, failed.entry)
  }
}

pub fn discard_failed(sheet: SheetId) {
  @unsaved.retain(it => it.sheet != sheet or it.problem is none)
}

fn forget(id: Int) { @unsaved.retain(it => it.entry.id != id) }
