import test_tabs { BrowserTab, css }

pub fn on_wheels(tab: BrowserTab) -> Text { tab.texts(css(".machine .tile > text")).join("") }

pub fn in_row(tab: BrowserTab) -> Text { tab.texts(css(".word .tile")).join("") }

// The two letters that the row shows as meeting.
pub fn meeting(tab: BrowserTab) -> Text { tab.texts(css(".word .meeting")).join("") }

// The swaps, the par and the letters in place.
pub fn tally(tab: BrowserTab) -> Text { tab.texts(css(".tally dd")).join(" ") }
