import test_tabs { BrowserTab, TestColor, css, role, wait }
import ./levels { levels }
import ./model { Board }
import ./playing { choose_film, open_game, turn, turns_taken }
import ./reading { contrast }

with test_tabs

test "stars and the current film outlast a reload, and a worse result doesn't replace a better" {
  set_time_limit(120s)
  tab = open_game()
  turn(tab, "B")
  tab.click("Dip again")
  turn(tab, "C")
  tab.click("Undo")
  turn(tab, "B")
  wait(2s)
  expect tab.texts(role(:alert)) == ["Matched! ★★☆ 1 turn wasted, and no hint."]
  tab.click("Next film")
  tab.reload()
  expect tab.is_visible("Film 2 of 18")
  tab.click("Films")
  expect tab.is_visible("Sunset, 3 stars") and tab.is_visible("You have 3 of 54 stars.")
}

test "choosing the film that's under way goes back to it" {
  tab = open_game()
  turn(tab, "C")
  choose_film(tab, "Sunset")
  expect turns_taken(tab) == "1"
}

// The films that the gallery marks. Its words for screen readers have to mark the same ones.
fn marked_films(tab: BrowserTab) -> List<Text> {
  tab.click("Films")
  var names = List<Text>()
  for level in levels {
    button = css(".films button[aria-label^='{level.name},']")
    is_marked = tab.has_text(button, "In progress")
    expect tab.name_of(button).ends_with(", in progress") == is_marked
    if is_marked { names.push(level.name) }
  }

  tab.click("Close")
  names
}

test "each film keeps its own try, and is marked until it matches" {
  set_time_limit(5m)
  tab = open_game()
  choose_film(tab, "Sash")
  turn(tab, "CD")
  choose_film(tab, "Undertow")
  turn(tab, "C")
  expect marked_films(tab) == ["Undertow", "Sash"]
  choose_film(tab, "Sash")
  expect tab.name_of(css("#film"))
    == "The film, with side D lowest. Its columns are 2 3 6, 5 6 1, 2 1 2."
  expect turns_taken(tab) == "2"
  turn(tab, "A")
  wait(2s)
  expect tab.texts(role(:alert)) == ["Matched! ★★★ No turn wasted, and no hint."]
  expect marked_films(tab) == ["Undertow"]
  choose_film(tab, "Undertow")
  expect tab.name_of(css("#film")).contains("side C lowest") and turns_taken(tab) == "1"
  choose_film(tab, "Sash")
  expect tab.name_of(css("#film")).contains("side A lowest") and turns_taken(tab) == "0"
}

test "a hint, an undone turn, a pop and another tab's turn each mark a film, but damage doesn't" {
  set_time_limit(5m)
  tab = open_game()
  expect marked_films(tab).is_empty()
  for (film, keys) in [("Sunset", "h"), ("Undertow", "cz"), ("Dawn", "zra"), ("Sash", "b")] {
    choose_film(tab, film)
    for key in keys.chars { tab.press("{key}") }
  }

  // Only Rose has a side E.
  for film in ["Jewel", "Rose"] { tab.store(:local, "try/{film}", `[{"turn":"e"}]`) }
  tab.store(:local, "try/Daisy", "[")
  expect marked_films(tab) == ["Sunset", "Undertow", "Sash", "Rose"]

  // An open tab holds on to the last try that it could read, so this damage shows after a reload.
  tab.store(:local, "try/Undertow", "[")
  tab.reload()
  expect marked_films(tab) == ["Sunset", "Sash", "Rose"]
}

test "the last film leads to the gallery" {
  set_time_limit(120s)
  tab = open_game()
  choose_film(tab, "Crown")
  turn(tab, "DBDBAC")
  wait(2s)
  tab.click("See all films")
  expect tab.is_visible("Crown, 3 stars")
}

test "a save that makes no sense starts from the first film" {
  tab = open_game()
  tab.store(:local, "progress", each(`{"best":{"Sunset":9}}`, `{"current_level":"Gone"}`))
  tab.reload()
  expect tab.is_visible("Film 1 of 18")
  tab.click("Films")
  expect tab.is_visible("You have 0 of 54 stars.")
}

test "each film's picture has a dot of its goal's color where each patch lies" {
  set_time_limit(5m)
  tab = open_game()
  tab.click("Films")
  wait(1s)
  for level in levels {
    picture = `button[aria-label="` + level.name + `, 0 stars"] svg`
    frame = tab.bounding_box(css(picture))
    for (goal, fill) in [(2, "#f8c445"), (3, "#e246b0"), (4, "#35cf8d")] {
      dots = tab.bounding_boxes(css("{picture} circle[fill='{fill}']"))
      cells = Board(level).cells.filter(cell => cell.goal == goal)
      expect dots.size == cells.size
      for index, dot in dots {
        x = (dot.x + dot.width / 2.0 - frame.x) / frame.width * 2.0 - 1.0
        y = (dot.y + dot.height / 2.0 - frame.y) / frame.height * 2.0 - 1.0
        expect x.is_near(cells[index].x, 0.02) and y.is_near(cells[index].y, 0.02)
      }
    }
  }
}

fn picture_of(name: Str) -> Text { ".films button[aria-label^='{name},'] svg" }

// A square picture's figures, a column at a time from the left, and each column from its top.
fn columns_in(tab: BrowserTab, name: Str) -> Text {
  figures = css("{picture_of(name)} text")
  texts = tab.texts(figures)
  var placed = List<(Int, Int, Text)>()
  for index, box in tab.bounding_boxes(figures) {
    placed.push((box.x.round().to_int_clamped(), box.y.round().to_int_clamped(), texts[index]))
  }

  var columns = Map<Int, List<Text>>()
  for (x, _, text) in placed.sorted() { columns.get_or_insert(x, []).push(text) }
  columns.values().map(column => column.join(" ")).join(", ")
}

fn fill_of(tab: BrowserTab, selector: Str) -> TestColor {
  fill = tab.attribute(css(selector), "fill") else panic("it has a fill")
  bits = fill[1..].parse_digits(16) else panic("a color is written in hex")
  TestColor { r: bits >> 16, g: (bits >> 8) & 255, b: bits & 255 }
}

test "each dot of each picture carries its number, in type of at least 10 px" {
  set_time_limit(5m)
  tab = open_game()
  tab.resize(each(320, 1280), 800)
  tab.click("Films")
  wait(1s)
  expect columns_in(tab, "Sunset") == "2 2 2, 3 3 3, 4 4 4"
  expect columns_in(tab, "Crown") == "3 2 2 3 4, 3 3 2 3 4, 3 2 2 3 4, 3 3 2 3 4, 3 2 2 3 4"
  for level in levels {
    picture = picture_of(level.name)
    expect tab.texts(css("{picture} text")) == Board(level).cells.map(cell => "{cell.goal}")

    // The picture isn't scaled, so its font's size is in the window's pixels.
    expect tab.attribute(css(picture), "viewBox") == "-48 -48 96 96"
    expect tab.bounding_box(css(picture)).width.is_near(96.0, 0.1)
    expect tab.attribute(css(picture), "font-size")?.to_float() is some(size) and size >= 10.0
    dots = tab.bounding_boxes(css("{picture} circle"))
    for index, figure in tab.bounding_boxes(css("{picture} text")) {
      dot = dots[index]
      expect (figure.x + figure.width / 2.0).is_near(dot.x + dot.width / 2.0, 1.0)
      expect (figure.y + figure.height / 2.0).is_near(dot.y + dot.height / 2.0, 1.0)
      expect figure.height >= 10.0 and figure.height <= dot.height
    }
  }
}

test "a picture's numbers stand out from gold, magenta and green by 3 to 1" {
  tab = open_game()
  tab.click("Films")
  for nth in 1..=3 {
    (dot, figure) = ("circle:nth-of-type({nth})", "text:nth-of-type({nth})")
    picture = picture_of("Sunset")
    expect contrast(fill_of(tab, "{picture} {dot}"), fill_of(tab, "{picture} {figure}")) >= 3.0
  }
}

test "the gallery scrolls down to its last film, and never sideways" {
  set_time_limit(120s)
  tab = open_game()
  tab.click("Hint")
  tab.click("Films")
  for width in [1280, 704, 500, 400, 390, 360, 320] {
    tab.resize(width, 400)
    dialog = tab.bounding_box(role(:dialog))
    expect dialog.x >= 0.0 and dialog.x + dialog.width <= F64(width)
    expect not tab.overflows_horizontally(css("html, dialog, .films, .films button"))
  }

  tab.click("Crown, 0 stars")
  expect tab.is_visible("Film 18 of 18")
}
