// Steps and questions that the page tests share.
import test_tabs { BrowserTab, becomes_true, css, open_tab }

pub fn wait_for_beach(tab: BrowserTab) {
  expect becomes_true(30s, () => tab.is_visible(css(".scene")))
}

pub fn open_puzzle(address: Str = "/") -> BrowserTab {
  tab = open_tab(address)
  wait_for_beach(tab)
  tab
}
