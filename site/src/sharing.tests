import test_tabs { BrowserTab, css, role }
import ./collecting { already_here, copy_link, link_to_mine, open_as_friend, own_films }
import ./making { make_film }
import ./playing { choose_film, ending, film_open, open_slow_game, turn }

with test_tabs

const odd_name = "<b>Zoë</b> & 50% #1?"
const refusal = "This link doesn't hold a film that can be played."

test "a link gives a friend the film and its name, but nothing of the try" {
  set_time_limit(5m)
  maker = open_slow_game()
  make_film(maker, odd_name, "444 243 222")
  maker.click("Hint")
  link = copy_link(maker)
  maker.close()

  tab = open_as_friend(link)
  expect film_open(tab) == "{odd_name} A 0" and tab.texts(css(".counts dd"))[2] == "3"
  expect not tab.is_visible("Hint used") and tab.address() == "/"
  turn(tab, "C")
  tab.visit(link)
  expect film_open(tab) == "{odd_name} C 1" and tab.is_visible(already_here)
  expect own_films(tab) == ["{odd_name}, 0 stars, in progress"]
  turn(tab, "DB")
  expect ending(tab, after: 6s) == "Matched! ★★★ No turn wasted, and no hint."
  choose_film(tab, "Sunset")
  tab.reload()
  expect film_open(tab) == "Sunset A 0"
}

test "a link to one of the 18 opens it, and adds nothing" {
  set_time_limit(120s)
  maker = open_slow_game()
  choose_film(maker, "Rose")
  tab = open_as_friend(copy_link(maker))
  expect tab.is_visible("Film 17 of 18") and tab.is_visible(already_here)
  expect own_films(tab).is_empty()
}

fn all_stored(tab: BrowserTab) -> List<(Text, Text?)> {
  tab.stored_keys(:local).map(key => (key, tab.stored(:local, key)))
}

test "a link that holds no playable film says so, and changes nothing" {
  set_time_limit(5m)
  tab = open_slow_game()
  choose_film(tab, "Sash")
  turn(tab, "C")
  before = all_stored(tab)
  for link in [
    link_to_mine[..28],
    link_to_mine.replace("444243222", "243444222"),
    link_to_mine.replace("444243222", "534243222"),
    link_to_mine.replace("333333333", "063333333"),
    "/#%E0%A4%A",
  ] {
    expect not tab.has_text(css("body"), refusal)
    tab.visit(link)
    expect tab.is_visible(refusal) and film_open(tab) == "Sash C 1" and all_stored(tab) == before
    tab.reload()
  }

  expect own_films(tab).is_empty()
}

test "a link that's opened over a dialog shows its film, which a reload keeps" {
  set_time_limit(120s)
  tab = open_slow_game()
  tab.click("Make a film")
  tab.visit(link_to_mine)
  expect not tab.is_visible(role(:dialog)) and film_open(tab) == "Mine A 0"

  // Another tab opens another film, and then the link is opened again here.
  tab.store(:local, "progress", `{"current_level":"Rose"}`)
  tab.visit(link_to_mine)
  tab.reload()
  expect film_open(tab) == "Mine A 0"
}

data RefusingCopier {}

RefusingCopier is Copier {
  fn write(self, _text: Str) -> Copier.write { :refused }
}

test "if copying is refused, the link is shown" with Copier = RefusingCopier {} {
  set_time_limit(120s)
  tab = open_as_friend(link_to_mine)
  tab.resize(320, 568)
  tab.click("Copy link")
  link = tab.value(css("textarea"))
  expect link.starts_with("http") and link.ends_with(link_to_mine)
  expect not tab.overflows_horizontally(css("html, dialog, textarea"))
}
