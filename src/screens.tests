// Helpers that read or work any screen.
import test_tabs { BrowserTab, css }
import server/scenarios { wait }

// Returns the first line of each cell in one of a table's columns, which are counted from 1.
pub fn column(tab: BrowserTab, number: Int) -> List<Text> {
  tab.texts(css("td:nth-child({number}) :is(.two-lines > :first-child, span.muted)"))
}

pub fn warnings_on(tab: BrowserTab) -> List<Text> { tab.texts(css(".gone-back li")) }

// Returns the fleet's figures: buoys confirmed, settings to send and to ask about, buoys gone back.
pub fn totals(tab: BrowserTab) -> List<Text> { tab.texts(css(".stats dd")) }

// If the page was offline, its connection comes back after the press.
pub fn press(tab: BrowserTab, button: Str) {
  tab.click(button)
  tab.set_network(:ok)
  wait(10s)
}

pub fn type_time(tab: BrowserTab, day: Str, clock: Str) {
  tab.click("Earlier")
  tab.type("Date in UTC", day)
  tab.type("Time in UTC", clock)
}

pub fn mark_on(tab: BrowserTab, buoy: Str) {
  tab.click("Mark {buoy} as looked into")
  tab.click("Save")
}
