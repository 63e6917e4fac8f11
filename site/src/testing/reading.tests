// How a test reads back what the page shows.
import test_tabs { BrowserTab, css }

pub fn notices(tab: BrowserTab) -> List<Text> { tab.texts(css(".toast > span, #notices")) }

// The counts under Plant, from cocoa to mahogany.
pub fn planned_counts(tab: BrowserTab) -> List<Text> { tab.texts(css(".count")) }

// The years that the timeline has removals in.
pub fn removal_years(tab: BrowserTab) -> List<Text> {
  tab.texts(css(".year:has(.cuts:not(:empty)) .numeral"))
}

// How many it has in each of those years.
pub fn removal_counts(tab: BrowserTab) -> List<Text> { tab.texts(css(".cuts:not(:empty)")) }

pub fn removal_total(tab: BrowserTab) -> Int {
  removal_counts(tab).sum(count => count.to_int() else panic("not a count"))
}

// The tags in the year's panel: those proposed, and then any harvest.
pub fn listed_tags(tab: BrowserTab) -> List<Text> { tab.texts(css(".tag")) }

// The title of the selected plant's panel, or nothing if none is open.
pub fn selected_title(tab: BrowserTab) -> List<Text> { tab.texts(css(".inspector h3")) }

// The rows of the tables in that part of the page.
pub fn rows_in(tab: BrowserTab, part: Str) -> List<Text> { tab.texts(css("{part} tbody tr")) }

// One year's part of the removal calendar: its headings and its lines.
pub fn calendar_for(tab: BrowserTab, year: Int) -> List<Text> {
  headings_and_rows_in(tab, `.visit[data-year="` + "{year}" + `"]`)
}

pub fn whole_calendar(tab: BrowserTab) -> List<Text> { headings_and_rows_in(tab, "#removals") }

fn headings_and_rows_in(tab: BrowserTab, part: Str) -> List<Text> {
  tab.texts(css("{part} :is(h3, h4, tbody tr)"))
}
