// Helpers for page tests, which play the game and read what it says.
import test_tabs { BrowserTab, css, open_blank_tab, wait }
import ./levels { levels }
import ./model { Board }

pub const fresh_sash = "The film, with side A lowest. Its columns are 3 2 1, 4 3 2, 3 5 5."
pub const full_notice = "Your changes couldn't be saved on this device."

pub fn open_game() -> BrowserTab {
  tab = open_blank_tab()
  tab.visit("/")
  tab.set_frame_rate(4)
  tab
}

// These tests seldom look at the wand, and its frames take most of a test's time.
pub fn open_slow_game() -> BrowserTab {
  tab = open_game()
  tab.set_frame_rate(1)
  tab
}

// Opens a film and brings down some sides, such as "BD". The board is what it should then show.
pub fn open_film(name: Str, letters: Str) -> (BrowserTab, Board) {
  tab = open_game()
  tab.set_reduced_motion(true)
  choose_film(tab, name)
  var board = Board(levels.first_where(level => level.name == name) else panic("no such film"))
  for letter in letters.lower_ascii().bytes {
    tab.press("{Char(letter)}")
    board = board.after(letter - 'a')
  }

  wait(500ms)
  (tab, board)
}

pub fn choose_film(tab: BrowserTab, name: Str) {
  tab.click("Films")
  tab.click(css(".films button[aria-label^='{name},']"))
}

// Presses the buttons for some sides, such as "BD", slowly enough that no two are a double click.
pub fn turn(tab: BrowserTab, letters: Str) {
  for letter in letters.chars {
    wait(510ms)
    tab.click("Turn {letter} down")
  }
}

pub fn press_keys(tab: BrowserTab, keys: Str) {
  for key in keys.chars { tab.press("{key}") }
}

pub fn turns_taken(tab: BrowserTab) -> Text { tab.texts(css(".counts dd"))[1] }

pub fn name_shown(tab: BrowserTab) -> Text { tab.texts(css(".heading h2"))[0] }

// The open film's name, its lowest side and the turns spent, as in "Sash C 1".
pub fn film_open(tab: BrowserTab) -> Text {
  side = tab.name_of(css("#film")).words().list()[4]
  "{name_shown(tab)} {side} {turns_taken(tab)}"
}

// Chooses a film, and returns `film_open`.
pub fn try_on(tab: BrowserTab, name: Str) -> Text {
  choose_film(tab, name)
  film_open(tab)
}

// What the page says of a match or a pop. A slow game takes about 6s to get there.
pub fn ending(tab: BrowserTab, after: Duration = 2s) -> Text {
  wait(after)
  tab.texts(css(".ending p")).join("")
}

pub fn star_total(tab: BrowserTab) -> Text {
  tab.press("g")
  total = tab.texts(css("dialog > p"))[0]
  tab.press("escape")
  total
}

pub fn shows_notice(tab: BrowserTab) -> Bool { tab.has_text(css("body"), full_notice) }
