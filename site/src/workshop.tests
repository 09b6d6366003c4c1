import json
import test_tabs { BrowserTab, css }
import ./design { Design }
import ./helpers { random_design }
import ./making {
  draft_shown, draw, open_workshop, patch_of, shown_in, undo_in_workshop, verdict_shown,
}
import ./model { board_of }
import ./playing { choose_film, turn, turns_taken }

with test_tabs

const first_draft = "aaaaaaaaa 333333333 333333333"

test "the verdict follows each change, and the draft outlasts a reload" {
  set_time_limit(120s)
  tab = open_workshop()
  expect draft_shown(tab) == first_draft and verdict_shown(tab) == "The dip already matches."
  for (picture, verdict) in [
    ("233 333 333", "The marked pool is dipped with 27 units, but its picture needs 26."),
    ("342 443 232", "Par 6."),
    ("243 444 222", "There's no match within 6 turns."),
  ] {
    draw(tab, "picture", picture)
    expect verdict_shown(tab) == verdict
  }

  tab.reload()
  tab.click("Make a film")
  expect draft_shown(tab) == "aaaaaaaaa 333333333 243444222"
}

fn marked_patches(tab: BrowserTab, layer: Str) -> List<Int> {
  List.filled_by(9, patch => patch).filter(patch => {
    is_marked = tab.attribute(patch_of(layer, patch), "class")?.contains("marked") == true
    expect tab.name_of(patch_of(layer, patch)).ends_with(", marked") == is_marked
    is_marked
  })
}

test "a pool of its own changes the verdict, and a pool that doesn't balance is marked" {
  set_time_limit(120s)
  tab = open_workshop()
  draw(tab, "picture", "444 222 333")
  expect verdict_shown(tab) == "There's no match within 6 turns."
  draw(tab, "pools", "aaa aaa bbb")
  expect verdict_shown(tab) == "Par 1." and marked_patches(tab, "dip").is_empty()
  draw(tab, "picture", "444 332 222")
  expect verdict_shown(tab) == "The marked pool is dipped with 18 units, but its picture needs 20."
  for layer in Layer.all { expect marked_patches(tab, layer.name) == [0, 1, 2, 3, 4, 5] }
}

test "a mouse or a finger can paint each layer, in a narrow window" {
  set_time_limit(120s)
  tab = open_workshop()
  tab.resize(320, 568)
  is_finger = each(true, false)
  for target in [
    patch_of("pools", 0), "Pools c", patch_of("pools", 8), "Picture 2", patch_of("picture", 1),
    patch_of("picture", 2), "Dip 9", patch_of("dip", 4), "Dip 1", patch_of("dip", 5),
  ] {
    if is_finger { tab.tap(target) } else { tab.click(target) }
  }

  expect draft_shown(tab) == "baaaaaaac 333391333 322333333"
}

test "the keys alone can paint each layer, and none of them turns the wand" {
  set_time_limit(120s)
  tab = open_workshop()
  tab.focus("Wand")
  for keys in ["tab down right c left left enter z", "tab tab 5 right 2", "tab left tab 0 up 7"] {
    for key in keys.words() { tab.press(key) }
  }

  tab.press_in(patch_of("picture", 8), "space")
  expect draft_shown(tab) == "aaabcaaaa 733333333 323333333"
  tab.press("escape")
  expect turns_taken(tab) == "0"
}

test "the arrows reach every patch of every wand" {
  frame = Frame.all[each(0..5)]
  var reached = Set.of([0])
  for _ in 0..frame.patch_count {
    for patch in copy reached {
      for (across, down) in [(-1, 0), (1, 0), (0, -1), (0, 1)] {
        _ = reached.add(frame.patch_toward(patch, across, down))
      }
    }
  }

  expect reached.size == frame.patch_count
}

test "every wand shows its numbers and threads where the model has them, and fits a phone" {
  set_time_limit(5m)
  tab = open_workshop()
  tab.resize(320, 568)
  for frame in Frame.all {
    tab.type("Wand", frame.label)
    expect shown_in(tab, "dip") == "3".repeat(frame.patch_count)
    expect tab.count(css(".patches line")) == 0
    design = random_design(frame, 7, 3)
    tab.store(:local, "draft", json.encode(design))
    board = board_of(design)
    expect shown_in(tab, "dip") == board.cells.map(cell => "{cell.units}").join("")
    expect shown_in(tab, "picture") == board.cells.map(cell => "{cell.goal}").join("")
    for layer in Layer.all { expect threads_shown(tab, layer.name) == board.threads() }
    expect tab.bounding_boxes(css(".patches button")).all(box => box.width >= 40.0)
    expect not tab.overflows_horizontally(css("html, dialog, .easels"))
    verdict = tab.bounding_box(css(".verdict p"))
    expect verdict.y >= 0.0 and verdict.y + verdict.height <= 568.0
  }
}

// For each thread, the two patches that are nearest to its middle.
fn threads_shown(tab: BrowserTab, layer: Str) -> List<(Int, Int)> {
  frame = tab.bounding_box(css("#{layer} svg"))
  centers = tab.bounding_boxes(css("#{layer} .patches button")).map(
    box => (
      (box.x + box.width / 2.0 - frame.x) / frame.width * 100.0 - 50.0,
      (box.y + box.height / 2.0 - frame.y) / frame.height * 100.0 - 50.0,
    )
  )

  List
    .filled_by(tab.count(css("#{layer} line")), index => {
      line = css("#{layer} line:nth-of-type({index + 1})")
      ends = ["x1", "x2", "y1", "y2"].map(name => {
        tab.attribute(line, name)?.to_float() else panic("a line has two ends")
      })

      (x, y) = ((ends[0] + ends[1]) / 2.0, (ends[2] + ends[3]) / 2.0)
      nearest = List
        .filled_by(centers.size, patch => patch)
        .sorted_by(patch => (centers[patch].0 - x).hypot(centers[patch].1 - y).to_int_clamped())
      (max(nearest[0], nearest[1]), min(nearest[0], nearest[1]))
    })
    .sorted()
}

test "each patch can have a pool of its own, from the palette alone" {
  var design = Design(:square5)
  for patch in 1..25 {
    fresh = Layer.pools.palette(design, :pool(0)).last() else panic("it has paints")
    fresh.put_on(edit design, patch)
  }

  expect Set.of(design.pools).size == 25
}

test "a damaged draft gives way to the first one, and costs no try" {
  set_time_limit(120s)
  tab = open_workshop()
  draw(tab, "dip", "4")
  tab.press("escape")
  tab.press("c")
  kept = tab.stored(:local, "draft") else panic("the draft is saved")
  for damage in [kept[..20], kept.replace("[4,", "[0,"), kept.replace("square3", "square4")] {
    tab.store(:local, "draft", damage, is_heard: false)
    tab.reload()
    expect turns_taken(tab) == "1"
    tab.click("Make a film")
    expect draft_shown(tab) == first_draft
  }
}

test "a copy is of the film as it was dipped, and editing it leaves the film and its try alone" {
  set_time_limit(120s)
  tab = open_workshop()
  tab.click("Close")
  choose_film(tab, "Sash")
  turn(tab, "C")
  playing = tab.name_of(css("#film"))
  tab.click("Edit a copy")
  expect draft_shown(tab) == "aaaabbbbb 343235125 432343234" and verdict_shown(tab) == "Par 3."
  draw(tab, "dip", "999")
  tab.click("Close")
  expect tab.name_of(css("#film")) == playing and turns_taken(tab) == "1"
}

test "Undo takes back a copy, a new wand and each stroke, and skips what changed nothing" {
  set_time_limit(120s)
  tab = open_workshop()
  expect tab.is_disabled(undo_in_workshop)
  draw(tab, "pools", "b")
  tab.double_click(patch_of("dip", 1))
  tab.type("Wand", "Round of 7")
  tab.click("Close")
  tab.click("Edit a copy")
  expect draft_shown(tab) == "aaaaaaaaa 333333333 234234234" and tab.value("Wand") == "square3"
  for earlier in [
    "aaaaaaa 3333333 3333333",
    "baaaaaaaa 343333333 333333333",
    "baaaaaaaa 333333333 333333333",
    first_draft,
  ] {
    tab.click(undo_in_workshop)
    expect draft_shown(tab) == earlier
  }

  expect tab.is_disabled(undo_in_workshop)
  tab.reload()
  tab.click("Make a film")
  expect draft_shown(tab) == first_draft
}

test "the workshop survives random use" {
  set_time_limit(5m)
  tab = open_workshop()
  draw(tab, "picture", "444 243 222")
  tab.run_random_steps(40)
}
