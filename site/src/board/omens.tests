import test_tabs { BrowserTab, becomes_true, css, open_tab, wait }
import ../helpers {
  count_shown, latest_report, open_before_tremor, open_game, open_page, open_trick, play_out,
  quiet_start, row, strike,
}
import ../rules/grid { cell_count }
import ../rules/trick { Trick }

with test_tabs

const warning = css("#tremor-warning[aria-live=polite]")

fn marks(tab: BrowserTab) -> List<Int> {
  List
    .filled_by(cell_count, cell => cell)
    .filter(cell => tab.count(css(".marked[data-cell='{cell}']")) == 1)
}

test "the count runs down from 5, and only at 1 is the rim marked and the warning given" {
  tab = open_game()
  tab.set_frame_rate(10)
  for taken, shot in quiet_start {
    expect count_shown(tab) == "Tremor in {5 - taken} shots" and tab.count(css(".marked")) == 0
    expect not tab.has_text(warning, "tremor")
    play_out(tab, [shot])
  }

  second = open_page()
  for shown in [tab, second] {
    expect count_shown(shown) == "Tremor in 1 shot" and marks(shown) == [49, 59, 61, 71]
    expect shown.texts(warning)
      == ["Unless this shot costs a puck, a tremor will take every tile on a hole's rim."]
  }

  tab.reload()
  expect count_shown(tab) == "Tremor in 1 shot" and marks(tab) == [49, 59, 61, 71]
  strike(tab, 2, 180, 5)
  expect becomes_true(5s, () => count_shown(tab) == "Tremor!")
  if each(true, false) { tab.reload() } else { wait(3s) }
  for shown in [tab, second] {
    expect latest_report(shown) == ["5. Red", "Nothing crumbled.", "A tremor took 4 tiles."]
    expect row(shown, 5) == "3222...2223" and shown.count(css(".puck")) == 8
    expect shown.texts(css(".up strong")) == ["Gold"] and count_shown(shown) == "Tremor in 5 shots"
    expect shown.count(css(".marked")) == 0 and not shown.has_text(warning, "tremor")
  }
}

test "a mark goes with its tile, and the new rim that a shot opens gets none" {
  tab = open_before_tremor()
  strike(tab, 2, 0, 20)
  expect becomes_true(5s, () => count_shown(tab) == "Tremor!")
  expect marks(tab) == [49, 61, 71]
}

test "a lost puck puts the count back" {
  tab = open_before_tremor()
  play_out(tab, [(2, 0, 100)])
  expect count_shown(tab) == "Tremor in 5 shots" and tab.count(css(".marked")) == 0
}

test "a first visit has a count, but a trick or a duel without tremors has none" {
  expect count_shown(open_tab("/")) == "Tremor in 5 shots"
  for trick in Trick.all { expect count_shown(open_trick(trick.label)) == "" }
  tab = open_before_tremor(has_tremors: false)
  expect count_shown(tab) == "" and tab.count(css(".marked")) == 0
}

test "the count stops with the game, and Play again keeps that game's choice" {
  has_tremors = each(true, false)
  tab = open_game(floor: "Rafts", has_tremors: has_tremors)
  tab.set_frame_rate(4)
  play_out(tab, [(2, 13, 98), (1, 153, 98), (1, 195, 93)])
  expect tab.is_visible("Red wins") and count_shown(tab) == ""
  tab.click("Play again")
  expect count_shown(tab) == if has_tremors { "Tremor in 5 shots" } else { "" }
}

test "in any window, the count is in sight with the floor, and neither it nor a mark hides a number" {
  set_time_limit(120s)
  tab = open_before_tremor()
  for (width, height) in [
    (1280, 800), (375, 667), (667, 375), (320, 568), (375, 553), (768, 1024),
  ] {
    tab.resize(width, height)
    tab.focus("New game")
    tab.focus(css("#board"))
    (count, board) = (tab.bounding_box(css(".count")), tab.bounding_box(css("#board")))
    expect count.overlaps(board) and count.y >= 0.0 and board.y + board.height <= F64(height)
    covers = tab.bounding_boxes(css(".count, .marked path"))
    expect covers.size == 17
    for number in tab.bounding_boxes(css("#board text")) {
      expect not covers.any(box => box.overlaps(number))
    }
  }
}
