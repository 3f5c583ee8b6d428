// Which list a workbench is for. This is the one place that chooses between the calls for a log and
// those for a reference list.
import calls { Edit, Seen }
import ../../../share/events { Entry, Event }
import ../../../src/logs
import ../../../src/references

pub type SheetId = reference(match_id: Text) | log(match_id: Text)

pub fn add(sheet: SheetId, entries: List<Entry>) {
  match sheet {
    :reference(match_id) => await Server.references.add(match_id, entries)
    :log(match_id) => await Server.logs.add(match_id, entries)
  }
}

pub fn change(sheet: SheetId, id: Int, typed: Edit<Event>) {
  match sheet {
    :reference(match_id) => _ = await Server.references.change(match_id, id, typed)
    :log(match_id) => _ = await Server.logs.change(match_id, id, typed)
  }
}

pub fn remove(sheet: SheetId, seen: Seen<Entry>) {
  match sheet {
    :reference(match_id) => await Server.references.remove(match_id, seen)
    :log(match_id) => await Server.logs.remove(match_id, seen)
  }
}
