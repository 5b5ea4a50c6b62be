// Helpers that read back the page's words and figures.
import test_tabs { BrowserTab, css, wait }
import ../rules/route { Express }

// The chosen route, as the sidebar lists it.
pub fn stops(tab: BrowserTab) -> List<Text> { tab.texts(css(".route .stops li > span")) }

// A train's row in the sidebar. `is_warning` says that its status has the color of a missed drop.
pub data Row { load: Text = "", status: Text, is_warning: Bool = false }

pub fn row_of(tab: BrowserTab, express: Express) -> Row {
  row = ".trains li:nth-child({Int(express) + 1})"
  Row {
    load: tab.texts(css("{row} .number")).join(""),
    status: tab.texts(css("{row} small")).join(""),
    is_warning: tab.count(css("{row} small.missed")) > 0,
  }
}

// What a screen reader says of that row, after the train's name.
pub fn heard_of(tab: BrowserTab, express: Express) -> List<Text> {
  ids = tab.attribute(express.title, "aria-describedby") else ""
  ids.words().list().flat_map(id => tab.texts(css("#{id}")))
}

pub fn caption(tab: BrowserTab) -> Text { tab.texts(css(".caption")).join("") }

// Opens the ledger, reads all that matches, and closes it again.
pub fn read_ledger(tab: BrowserTab, selector: Str) -> List<Text> {
  tab.click("Ledger")
  wait(250ms)
  texts = tab.texts(css(".ledger {selector}"))
  tab.click("Close")
  texts
}

// The last two figures in a town's or a train's row.
pub fn troubles(tab: BrowserTab, table: Str, name: Str) -> List<Text> {
  cells = read_ledger(tab, "{table} tbody :is(tr > :first-child, tr > :nth-last-child(-n + 2))")
  row = cells.find(name) else panic("the ledger has no row for {name}")
  cells[row + 1..row + 3]
}
