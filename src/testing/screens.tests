// Opening the screens of marks, and reading them back.
import test_tabs { BrowserTab, css }
import server/scenarios { TestClient, wait }
import ./cast { id_of }

pub fn open_report(reader: TestClient, match_id: Str, trainee: TestClient) -> BrowserTab {
  reader.open_tab("/reports/{match_id}/{id_of(trainee)}")
}

pub fn scoreboard(tab: BrowserTab) -> List<Text> { tab.texts(css(".score strong, .scoreboard dd")) }

// Each row of a table, with " | " between the cells that have any text.
pub fn table_rows(tab: BrowserTab, table: Str) -> List<Text> {
  width = tab.count(css("{table} thead th"))
  cells = tab.texts(css("{table} tbody :is(th, td)"))
  cells.chunks(width).map(row => row.filter(cell => not cell.is_empty()).join(" | "))
}

pub fn click_beside_dialog(tab: BrowserTab) {
  tab.point_at(css("dialog"), -50.0, -50.0)
  tab.pointer_down()
  tab.pointer_up()
  wait(1s)
}
