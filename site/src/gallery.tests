import test_tabs { BrowserTab, TestColor, css, role, wait }
import ./levels { levels }
import ./model { Board }
import ./playing { choose_film, open_game, turn }
import ./reading { contrast }

with test_tabs

test "the last film leads to the gallery" {
  set_time_limit(120s)
  tab = open_game()
  choose_film(tab, "Crown")
  turn(tab, "DBDBAC")
  wait(2s)
  tab.click("See all films")
  expect tab.is_visible("Crown, 3 stars")
}

test "each film's picture has a dot of its goal's color where each patch lies" {
  set_time_limit(5m)
  tab = open_game()
  tab.click("Films")
  wait(1s)
  for level in levels {
    picture = `button[aria-label="` + level.name + `, 0 stars"] svg`
    frame = tab.bounding_box(css(picture))
    for (goal, fill) in [(2, "#f8c445"), (3, "#e246b0"), (4, "#35cf8d")] {
      dots = tab.bounding_boxes(css("{picture} circle[fill='{fill}']"))
      cells = Board(level).cells.filter(cell => cell.goal == goal)
      expect dots.size == cells.size
      for index, dot in dots {
        x = (dot.x + dot.width / 2.0 - frame.x) / frame.width * 2.0 - 1.0
        y = (dot.y + dot.height / 2.0 - frame.y) / frame.height * 2.0 - 1.0
        expect x.is_near(cells[index].x, 0.02) and y.is_near(cells[index].y, 0.02)
      }
    }
  }
}

fn picture_of(name: Str) -> Text { ".films button[aria-label^='{name},'] svg" }

// A square picture's figures, a column at a time from the left, and each column from its top.
fn columns_in(tab: BrowserTab, name: Str) -> Text {
  figures = css("{picture_of(name)} text")
  texts = tab.texts(figures)
  var placed = List<(Int, Int, Text)>()
  for index, box in tab.bounding_boxes(figures) {
    placed.push((box.x.round().to_int_clamped(), box.y.round().to_int_clamped(), texts[index]))
  }

  var columns = Map<Int, List<Text>>()
  for (x, _, text) in placed.sorted() { columns.get_or_insert(x, []).push(text) }
  columns.values().map(column => column.join(" ")).join(", ")
}

fn fill_of(tab: BrowserTab, selector: Str) -> TestColor {
  fill = tab.attribute(css(selector), "fill") else panic("it has a fill")
  bits = fill[1..].parse_digits(16) else panic("a color is written in hex")
  TestColor { r: bits >> 16, g: (bits >> 8) & 255, b: bits & 255 }
}

test "each dot of each picture carries its number, in type of at least 10 px" {
  set_time_limit(5m)
  tab = open_game()
  tab.resize(each(320, 1280), 800)
  tab.click("Films")
  wait(1s)
  expect columns_in(tab, "Sunset") == "2 2 2, 3 3 3, 4 4 4"
  expect columns_in(tab, "Crown") == "3 2 2 3 4, 3 3 2 3 4, 3 2 2 3 4, 3 3 2 3 4, 3 2 2 3 4"
  for level in levels {
    picture = picture_of(level.name)
    expect tab.texts(css("{picture} text")) == Board(level).cells.map(cell => "{cell.goal}")

    // The picture isn't scaled, so its font's size is in the window's pixels.
    expect tab.attribute(css(picture), "viewBox") == "-48 -48 96 96"
    expect tab.bounding_box(css(picture)).width.is_near(96.0, 0.1)
    expect tab.attribute(css(picture), "font-size")?.to_float() is some(size) and size >= 10.0
    dots = tab.bounding_boxes(css("{picture} circle"))
    for index, figure in tab.bounding_boxes(css("{picture} text")) {
      dot = dots[index]
      expect (figure.x + figure.width / 2.0).is_near(dot.x + dot.width / 2.0, 1.0)
      expect (figure.y + figure.height / 2.0).is_near(dot.y + dot.height / 2.0, 1.0)
      expect figure.height >= 10.0 and figure.height <= dot.height
    }
  }
}

test "a picture's numbers stand out from gold, magenta and green by 3 to 1" {
  tab = open_game()
  tab.click("Films")
  for nth in 1..=3 {
    (dot, figure) = ("circle:nth-of-type({nth})", "text:nth-of-type({nth})")
    picture = picture_of("Sunset")
    expect contrast(fill_of(tab, "{picture} {dot}"), fill_of(tab, "{picture} {figure}")) >= 3.0
  }
}

test "the gallery scrolls down to its last film, and never sideways" {
  set_time_limit(120s)
  tab = open_game()
  tab.click("Hint")
  tab.click("Films")
  for width in [1280, 704, 500, 400, 390, 360, 320] {
    tab.resize(width, 400)
    dialog = tab.bounding_box(role(:dialog))
    expect dialog.x >= 0.0 and dialog.x + dialog.width <= F64(width)
    expect not tab.overflows_horizontally(css("html, dialog, .films, .films button"))
  }

  tab.click("Crown, 0 stars")
  expect tab.is_visible("Film 18 of 18")
}
