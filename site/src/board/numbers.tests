import random
import test_tabs { BoundingBox, BrowserTab, css }
import ../helpers { line_up, middle_of, open_game, play_out }
import ../rules/arena { Arena }
import ../rules/grid { cell_at }
import ../rules/vector { Vector }

with test_tabs

// The numbers that no puck, ring or guide is drawn over, apart from those on the pucks' caps.
const on_top = "#board > text:not(:has(~ .puck))"

fn boxes_of(tab: BrowserTab, selector: Str) -> List<BoundingBox> {
  if tab.count(css(selector)) == 0 { [] } else { tab.bounding_boxes(css(selector)) }
}

// A digit fills about two thirds of its line's height.
fn ink_of(text: BoundingBox) -> BoundingBox {
  BoundingBox { ..text, y: text.y + text.height / 6.0, height: text.height * 2.0 / 3.0 }
}

fn is_in_circle(box: BoundingBox, circle: BoundingBox, scale: F64 = 1.0) -> Bool {
  center = middle_of(circle)
  nearest = Vector {
    x: center.x.clamp(box.x, box.x + box.width),
    y: center.y.clamp(box.y, box.y + box.height),
  }

  (nearest - center).length() < scale * circle.width / 2.0
}

fn dot_at(box: BoundingBox) -> BoundingBox {
  BoundingBox { x: middle_of(box).x, y: middle_of(box).y, width: 0.1, height: 0.1 }
}

// Expects each tile's number to be clear, on a puck's cap, or written again on top, and says how
// many needed the last.
fn expect_all_readable(tab: BrowserTab) -> Int {
  (faces, inks) = (boxes_of(tab, ".tile .grout"), boxes_of(tab, ".tile text").map(ink_of))
  (caps, tops) = (boxes_of(tab, ".puck text").map(ink_of), boxes_of(tab, on_top).map(ink_of))
  (numbers, top_numbers) = (tab.texts(css(".tile text")), tab.texts(css(on_top)))
  (circles, arrows) = (boxes_of(tab, ".puck circle, .ghost"), boxes_of(tab, ".arrow"))
  ring = tab.bounding_box(css(".halo:not(.pulse)"))
  expect caps.all(cap => not tops.any(top => top.overlaps(cap)))

  var covered = 0
  for i, ink in inks {
    if caps.any(cap => faces[i].overlaps(dot_at(cap))) { continue }

    // The ring's pulse grows by half.
    if is_in_circle(ink, ring, scale: 1.5)
        or circles.any(circle => is_in_circle(ink, circle))
        or arrows.any(arrow => arrow.overlaps(dot_at(ink))) {
      covered += 1
      expect tops.find_where(top => top.overlaps(dot_at(ink))).map(at => copy top_numbers[at])
        == numbers[i]
    }
  }

  covered
}

test "the ring around the picked puck doesn't hide the next tile's 3" {
  set_time_limit(120s)
  tab = open_game(has_tremors: false)
  tab.set_frame_rate(4)
  play_out(tab, [
    (4, 146, 91), (2, 335, 48), (2, 238, 41), (3, 181, 12), (2, 0, 15), (1, 299, 30), (1, 355, 17),
  ])

  expect tab.texts(css(".up strong")) == ["Gold"]
  expect tab.attribute("Puck 1", "aria-pressed") == "true"
  expect tab.texts(css(".puck[data-id='4']")) == ["4"]
  rewritten = css("{on_top}[transform='translate(210.0 90.0)']")
  for (width, height) in [(1280, 800), (390, 800)] {
    tab.resize(width, height)
    beneath = tab.bounding_box(css(".tile[data-cell='{cell_at(3, 1)}'] text"))
    expect tab.bounding_box(css(".halo:not(.pulse)")).overlaps(beneath)
    expect tab.texts(rewritten) == ["3"]
    expect (middle_of(tab.bounding_box(rewritten)) - middle_of(beneath)).length() < 1.0
  }

  // The 3 gives way to the power that's written on a band's grip.
  tab.point_at(css("#board"), 210.0, 60.0)
  tab.pointer_down()
  tab.point_at(css("#board"), 210.0, 100.0)
  expect tab.count(css(".grip")) == 1 and tab.count(rewritten) == 0
  tab.press("escape")
  expect tab.texts(rewritten) == ["3"]
}

test "between the shots of drawn games, every number can be read, whichever puck is picked" {
  set_time_limit(120s)
  arena = each(Arena.well, Arena.flagstones)
  var rng = random.new(Int(arena)), covered = 0
  tab = open_game(floor: arena.label, has_tremors: false)
  tab.set_frame_rate(4)
  for turn in 0..8 {
    play_out(tab, [
      (turn / 2 % tab.count(css(".segmented button")) + 1, rng.below(360), rng.between(5, 12)),
    ])
    for puck in 1..=tab.count(css(".segmented button")) {
      tab.click("Puck {puck}")
      covered += expect_all_readable(tab)
    }
  }

  expect covered >= 20
}

test "the number beneath the guide's ghost is written again just once" {
  tab = open_game()
  line_up(tab, 2, 0, 10)
  expect tab.texts(css("#board text[transform='translate(270.0 390.0)']")) == ["2"]
}

test "the guide that Rafts opens with hides no number" {
  tab = open_game(floor: "Rafts")
  expect tab.count(css(".arrow")) == 1
  _ = expect_all_readable(tab)
}

test "however a first shot is aimed, its guide hides no number" {
  set_time_limit(120s)
  arena = each(Arena.all)
  var rng = random.new(Int(arena)), knocks = 0
  tab = open_game(floor: arena.label)
  pucks = arena.opening(:red).pucks
  for _ in 0..12 {
    // A shot that goes roughly toward another puck is likely to have an arrow.
    (own, other) = (pucks[rng.below(4)], pucks[rng.below(8)])
    heading = (other.position - own.position).degrees() + rng.between(-10, 10)
    line_up(tab, own.id + 1, heading.floor_mod(360), rng.between(5, 60))
    knocks += tab.count(css(".arrow"))
    _ = expect_all_readable(tab)
  }

  expect 0 < knocks < 12
}
