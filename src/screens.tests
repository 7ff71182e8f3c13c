// Reading and searching the table on a screen.
import test_tabs { BrowserTab, css }
import server/scenarios { wait }

// Returns the text of one column of the table, counting from 1.
pub fn column(tab: BrowserTab, number: Int) -> List<Text> {
  tab.texts(css("tbody tr > :nth-child({number})"))
}

// The teams that are listed on Teams or on Reports.
pub fn team_names(tab: BrowserTab) -> List<Text> { tab.texts(css("tbody a")) }

// Where each team on Teams is said to be.
pub fn places(tab: BrowserTab) -> List<Text> { tab.texts(css("tbody .status")) }

pub fn search(tab: BrowserTab, words: Str) {
  tab.type(css("input[type=search]"), words)
  wait(1s)
}

// Searches, and returns the teams that are left.
pub fn found(tab: BrowserTab, words: Str) -> List<Text> {
  search(tab, words)
  team_names(tab)
}
