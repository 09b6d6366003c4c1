// The page fits windows of any size.
import test_tabs { css }
import ./playing { choose_film, open_game }

with test_tabs

test "the widest controls fit a small phone" {
  tab = open_game()
  tab.resize(320, 640)
  choose_film(tab, "Bullseye")
  expect not tab.overflows_horizontally(css("html, .turns button, .tools"))
  turns = tab.bounding_box(css(".turns"))
  expect turns.y + turns.height <= 640.0
}

test "the whole wand can be seen on a phone that's held sideways" {
  tab = open_game()
  tab.resize(667, 331)
  expect tab.bounding_box(css("#film")).height <= 331.0
}

// A swipe on the wand turns it, so a finger needs this much of the page beside it to scroll by.
const finger_width = 44.0

test "any window can show the whole wand, and leaves room for a finger to scroll" {
  set_time_limit(5m)
  tab = open_game()
  tab.set_reduced_motion(true)
  choose_film(tab, "Daisy")

  // These lie on both sides of each change of layout.
  for width in [320, 559, 560, 703, 704, 1280] {
    for height in [256, 390, 543, 544, 800] {
      tab.resize(width, height)
      film = tab.bounding_box(css("#film"))
      (spare_width, spare_height) = (F64(width) - film.width, F64(height) - film.height)
      expect min(film.width, film.height) >= 180.0 and spare_height >= 0.0
      expect max(spare_width / 2.0, spare_height) >= finger_width
      expect not tab.overflows_horizontally(css("html, .turns button, .tools"))
    }
  }
}

test "Hint used fits beside the counts, in each layout" {
  set_time_limit(120s)
  tab = open_game()
  tab.set_reduced_motion(true)
  choose_film(tab, "Ribbons")
  tab.click("Hint")
  for (width, height) in [(320, 640), (560, 320), (704, 544), (1280, 800)] {
    tab.resize(width, height)
    (counts, note) = (tab.bounding_box(css(".counts dl")), tab.bounding_box(css(".counts p")))
    expect not note.overlaps(counts) and note.y < counts.y + counts.height
    expect not tab.overflows_horizontally(css("html, .counts, .counts *"))
  }
}

test "a phone that's held sideways shows the wand, the target and the turns together" {
  set_time_limit(120s)
  tab = open_game()
  tab.set_reduced_motion(true)
  choose_film(tab, "Daisy")
  for (width, height) in [(568, 320), (667, 331), (844, 390), (932, 430)] {
    tab.resize(width, height)
    boxes = tab.bounding_boxes(css("#film, #target, .heading, .turns"))
    for index, box in boxes {
      expect box.y >= 0.0 and box.y + box.height <= F64(height)
      expect not boxes[..index].any(other => other.overlaps(box))
    }
  }
}
