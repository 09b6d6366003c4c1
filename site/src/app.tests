import test_tabs { BrowserTab, css, wait }
import ./playing { choose_film, open_game, turn }
import ./screen { color_on, colors_on, film_colors, place_on }

with test_tabs

test "the page opens on an even magenta film" {
  set_time_limit(120s)
  tab = open_game()
  expect film_colors(tab) == "333 333 333"
  expect tab.name_of(css("#film"))
    == "The film, with side A lowest. Its columns are 3 3 3, 3 3 3, 3 3 3."
}

test "each turn drains the film toward the bottom of the screen" {
  set_time_limit(120s)
  tab = open_game()
  tab.click("Turn D down")
  expect film_colors(tab) == "222 333 444"
  tab.click("Turn A down")
  expect film_colors(tab) == "221 432 643"
  expect tab.name_of(css("#film"))
    == "The film, with side A lowest. Its columns are 2 4 6, 2 3 4, 1 2 3."
  expect tab.texts(css(".turns button")) == ["D down pops", "C down 180°", "B down 90°"]
}

test "with reduced motion, a turn shows at once" {
  set_time_limit(120s)
  tab = open_game()
  tab.set_reduced_motion(true)
  tab.click("Turn C down")
  wait(400ms)
  expect colors_on(tab, css("#film")) == "222 333 444"
}

test "the target turns with the wand, and the counts follow the game" {
  set_time_limit(120s)
  tab = open_game()
  expect colors_on(tab, css("#target")) == "234 234 234"
  expect tab.texts(css(".counts dd")) == ["3/9", "0", "1"]
  tab.click("Turn D down")
  wait(3s)
  expect colors_on(tab, css("#target")) == "444 333 222"
  expect tab.name_of(css("#target")) == "The target. Its columns are 4 3 2, 4 3 2, 4 3 2."
  tab.click("Turn A down")
  expect tab.texts(css(".counts dd")) == ["2/9", "2", "1"]
}

test "a patch wears a chip of the color that it needs" {
  tab = open_game()
  wait(1s)
  expect [-0.518, 0.708].map(x => color_on(tab, css("#film"), x, 0.135)) == ["2", "4"]
}

test "the key gives each color's number" {
  expect open_game().texts(css(".color-key li"))
    == ["1 black", "2 gold", "3 magenta", "4 green", "5 blue", "6+ pearl"]
}

test "the help explains tries, and what they cost" {
  tab = open_game()
  tab.click("How to play")
  for words in ["Each film keeps your try", "every turn of a try", "how many steps to undo"] {
    expect tab.has_text(css("dialog"), words)
  }
}

test "the help explains the workshop and links" {
  tab = open_game()
  tab.click("How to play")
  for words in ["Make a film", "Edit a copy", "Find a dip", "Your films", "Copy link"] {
    expect tab.has_text(css("dialog"), words)
  }
}

test "the sound stays off after a reload" {
  tab = open_game()
  tab.click("Mute")
  tab.reload()
  tab.click("Unmute")
  expect tab.is_visible("Mute")
}

test "each color carries a different number, on the film and on the target" {
  set_time_limit(120s)
  tab = open_game()
  turn(tab, "D")
  wait(2s)
  canvas = css(each("#film", "#target"))
  figures = [-0.613, 0.0, 0.613].map(y => ink_around(tab, canvas, y))
  expect figures.all(figure => figure.has(true)) and Set.of(figures).size == 3
}

// Which points are dark in a small grid over the middle of a patch in the middle column.
fn ink_around(tab: BrowserTab, canvas: Str, y: F64) -> List<Bool> {
  (left, top) = place_on(tab, canvas, -0.05, y - 0.06)
  (right, bottom) = place_on(tab, canvas, 0.05, y + 0.06)
  List.filled_by(25, index => {
    (across, down) = (F64(index % 5) / 4.0, F64(index / 5) / 4.0)
    color = tab.color_at(canvas, left + (right - left) * across, top + (bottom - top) * down)
    color.r + color.g + color.b < 200
  })
}

test "the widest controls fit a small phone" {
  tab = open_game()
  tab.resize(320, 640)
  choose_film(tab, "Bullseye")
  expect not tab.overflows_horizontally(css("html, .turns button, .tools"))
  turns = tab.bounding_box(css(".turns"))
  expect turns.y + turns.height <= 640.0
}

test "the page survives random use" {
  set_time_limit(5m)
  tab = open_game()
  tab.resize(480, 800)
  tab.run_random_steps(30)
}

test "a white thread is painted where the liquid pools, and turns with the wand" {
  tab = open_game()
  choose_film(tab, "Ribbons")
  turn(tab, "B")
  wait(2s)
  expect [-0.184, 0.184].map(x => color_on(tab, css("#film"), x, 0.0) == "6") == [false, true]
}

test "the whole wand can be seen on a phone that's held sideways" {
  tab = open_game()
  tab.resize(667, 331)
  expect tab.bounding_box(css("#film")).height <= 331.0
}

// A swipe on the wand turns it, so a finger needs this much of the page beside it to scroll by.
const finger_width = 44.0

test "any window can show the whole wand, and leaves room for a finger to scroll" {
  set_time_limit(5m)
  tab = open_game()
  tab.set_reduced_motion(true)
  choose_film(tab, "Daisy")

  // These lie on both sides of each change of layout.
  for width in [320, 559, 560, 703, 704, 1280] {
    for height in [256, 390, 543, 544, 800] {
      tab.resize(width, height)
      film = tab.bounding_box(css("#film"))
      (spare_width, spare_height) = (F64(width) - film.width, F64(height) - film.height)
      expect min(film.width, film.height) >= 180.0 and spare_height >= 0.0
      expect max(spare_width / 2.0, spare_height) >= finger_width
      expect not tab.overflows_horizontally(css("html, .turns button, .tools"))
    }
  }
}

test "Hint used fits beside the counts, in each layout" {
  set_time_limit(120s)
  tab = open_game()
  tab.set_reduced_motion(true)
  choose_film(tab, "Ribbons")
  tab.click("Hint")
  for (width, height) in [(320, 640), (560, 320), (704, 544), (1280, 800)] {
    tab.resize(width, height)
    (counts, note) = (tab.bounding_box(css(".counts dl")), tab.bounding_box(css(".counts p")))
    expect not note.overlaps(counts) and note.y < counts.y + counts.height
    expect not tab.overflows_horizontally(css("html, .counts, .counts *"))
  }
}

test "a phone that's held sideways shows the wand, the target and the turns together" {
  set_time_limit(120s)
  tab = open_game()
  tab.set_reduced_motion(true)
  choose_film(tab, "Daisy")
  for (width, height) in [(568, 320), (667, 331), (844, 390), (932, 430)] {
    tab.resize(width, height)
    boxes = tab.bounding_boxes(css("#film, #target, .heading, .turns"))
    for index, box in boxes {
      expect box.y >= 0.0 and box.y + box.height <= F64(height)
      expect not boxes[..index].any(other => other.overlaps(box))
    }
  }
}
