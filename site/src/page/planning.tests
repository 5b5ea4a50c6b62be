// The sidebar works without a GPU, so these tests are quick.
import test_tabs { BrowserTab, css, open_tab, wait }

with test_tabs

fn open_page() -> BrowserTab {
  tab = open_tab("/")
  wait(100ms)
  tab
}

fn stops(tab: BrowserTab) -> List<Text> { tab.texts(css(".route .stops li > span")) }

test "a route is still there after a reload" {
  tab = open_page()
  tab.click("Skip Glenorrin for the Highlander")
  tab.reload()
  expect stops(tab) == ["Inverloy", "Ravenby", "Millbeck", "Elmstead", "Kingsmere", "Ryemouth"]
}
