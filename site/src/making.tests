// Helpers for page tests, which use the workshop as a maker would.
import test_tabs { BrowserTab, css, wait }
import ./playing { open_slow_game }

// The page has another Undo behind it.
pub const undo_in_workshop = css(".verdict button")

pub fn open_workshop() -> BrowserTab {
  tab = open_slow_game()
  tab.click("Make a film")
  tab
}

pub fn patch_of(layer: Str, patch: Int) -> Text {
  css("#{layer} .patches button:nth-of-type({patch + 1})")
}

// What each patch of a layer shows: a letter in "pools", and a number in "picture" or "dip".
pub fn shown_in(tab: BrowserTab, layer: Str) -> Text {
  tab.texts(css("#{layer} .patches {if layer == "pools" { "small" } else { "b" }}")).join("")
}

// Types over each patch that differs from some rows, such as "444 243 222".
pub fn draw(tab: BrowserTab, layer: Str, rows: Str) {
  shown = shown_in(tab, layer)
  for patch, symbol in rows.replace(" ", "").bytes {
    if shown[patch] != symbol { tab.press_in(patch_of(layer, patch), "{Char(symbol)}") }
  }
}

// The whole draft, as in "aaaaaaaaa 333333333 444243222".
pub fn draft_shown(tab: BrowserTab) -> Text {
  ["pools", "dip", "picture"].map(layer => shown_in(tab, layer)).join(" ")
}

pub fn verdict_shown(tab: BrowserTab) -> Text { tab.texts(css(".verdict p"))[0] }

pub fn start_search(tab: BrowserTab, par: Int) {
  tab.type("Par to find", "{par}")
  tab.click("Find a dip")
}

// Returns what the search says when it has ended.
pub fn search_for(tab: BrowserTab, par: Int) -> Text {
  start_search(tab, par)
  wait(100ms)
  tab.texts(css("#search")).join("")
}

pub fn save_as(tab: BrowserTab, name: Str) {
  tab.type("Name", name)
  tab.click("Save")
}

pub fn make_film(tab: BrowserTab, name: Str, picture: Str) {
  tab.click("Make a film")
  draw(tab, "picture", picture)
  save_as(tab, name)
}
