import random
import test_tabs { BrowserTab, becomes_true, css, role, wait }
import ./helpers {
  count_shown, line_up, open_game, open_page, position_shown, row, start_game, strike,
  wait_after_dialog,
}
import ./rules/arena { Arena }
import ./rules/game { Game }

with test_tabs

test "the computer shows its aim, and answers with one shot" {
  tab = open_page()
  expect tab.texts(css(".player small")) == ["You", "Gentle"]
  strike(tab, 1, 270, 10)
  expect becomes_true(5s, () => tab.is_visible("The computer is taking aim…"))
  wait(500ms)
  expect tab.count(css(".guide")) == 1 and tab.is_disabled("Shoot")
  wait(20s)
  expect tab.texts(css("ol b")) == ["2. Gold", "1. Red"] and tab.is_enabled("Shoot")
}

test "a player can't move the computer's pucks" {
  tab = open_page()
  strike(tab, 1, 270, 10)
  expect becomes_true(5s, () => tab.is_visible("The computer is taking aim…"))
  wait(200ms)
  tab.point_at(css("#board"), 270.0, 150.0)
  tab.pointer_down()
  tab.point_at(css("#board"), 270.0, 20.0)
  expect tab.count(css(".sling")) == 0
  tab.pointer_up()
  tab.press_in(css("#board"), "space")
  expect tab.is_visible("The computer is taking aim…")
}

test "a new game stops whatever the last one was doing" {
  tab = open_page()
  strike(tab, 2, 0, 20)
  wait(each(300ms, 1500ms, 2800ms, 4s))
  start_game(tab, rival: "Sharp", floor: "Flagstones")
  wait(10s)
  expect row(tab, 5) == "53222.22235" and tab.count(css(".tile")) == 120
  expect tab.count(css("ol li")) == 0 and tab.is_enabled("Shoot")
  expect tab.texts(css(".player small")) == ["You", "Sharp"] and tab.is_focused(css("#board"))
}

test "a new game forgets both the player's aim and the computer's" {
  tab = open_page()
  line_up(tab, 4, 123, 77)
  start_game(tab, rival: "Gentle")
  expect tab.texts(css(".figure")) == ["0°", "20%"]

  strike(tab, 1, 270, 10)
  expect becomes_true(5s, () => tab.count(css(".guide")) == 1)
  start_game(tab)
  tab.click("Shoot")
  expect tab.count(css(".guide")) == 0
}

test "a trick's small picture is of the floor that it opens" {
  tab = open_page()
  tab.click("Trick shots")
  fuse = ".choice:nth-child(4)"
  expect tab.count(css("{fuse} rect[y='7']")) == 2
  expect tab.attribute(css("{fuse} rect[x='8'][y='3']"), "data-strength") == "1"
  expect tab.attribute(css("{fuse} circle[data-team=red]"), "cx") == "7.5"
}

test "the dialog warns of a game under way, and Cancel leaves it alone" {
  tab = open_game()
  tab.click("New game")
  expect not tab.is_visible("This ends the game that you're playing.")
  tab.click("Cancel")
  wait_after_dialog()
  strike(tab, 1, 270, 10)
  wait(2s)
  tab.click("New game")
  expect tab.is_visible("This ends the game that you're playing.")
  tab.click("Lace")
  tab.click("Cancel")
  expect row(tab, 8) == "42232223334" and tab.count(role(:dialog)) == 0
}

test "Trick shots warns of a game under way too, and Close leaves it alone" {
  warning = "Choosing one ends the game that you're playing."
  tab = open_game()
  tab.click("Trick shots")
  expect not tab.is_visible(warning)
  tab.click("Close")
  wait_after_dialog()
  tab.click("Pass")
  wait(1s)
  tab.click("Trick shots")
  expect tab.is_visible(warning)
  tab.click("Close")
  expect tab.texts(css("ol li > *")) == ["1. Red", "Passed."]
  expect tab.texts(css(".up strong")) == ["Gold"] and count_shown(tab) == "Tremor in 4 shots"
}

test "the computer plays a game to its end, and opens the rematch" {
  set_time_limit(120s)
  tab = open_game(rival: "Sharp", floor: "Rafts")
  tab.set_frame_rate(4)
  for _ in 0..60 {
    if tab.is_visible("Play again") { break }
    tab.type("Power", "100")
    tab.click("Shoot")
    expect becomes_true(30s, () => tab.is_enabled("Shoot") or tab.is_visible("Play again"))
  }

  tab.click("Play again")
  expect becomes_true(30s, () => tab.texts(css("ol b")) == ["1. Gold"])
}

// What `position_shown` should read for this position.
fn described(position: Game) -> List<Text> {
  var lines = List<Text>()
  for tiles in position.floor.tiles.chunks(11) {
    lines.push(tiles.map(tile => if tile is some(strength) { "{strength}" } else { "." }).join(""))
  }

  for puck in position.pucks {
    place = puck.position * 60.0
    lines.push("Puck {puck.id}: translate({place.x.to_fixed(1)} {place.y.to_fixed(1)})")
  }

  lines
}

test "the page shows the game that the rules give, as each shot ends and after a reload" {
  set_time_limit(120s)
  arena = each(Arena.all)
  var rng = random.new(Int(arena))
  tab = open_game(floor: arena.label, has_tremors: false)
  tab.set_frame_rate(rng.between(10, 30))
  var position = arena.opening(:red)
  for number in 1..=6 {
    if position.outcome() is not none { break }
    own = position.pucks.filter(puck => puck.team == position.turn)

    // On Rafts, this first shot clips a corner of the hole.
    (pick, heading, power) = if number == 1 {
      (0, 281, 95)
    } else {
      (rng.below(own.size), rng.below(360), rng.between(5, 100))
    }

    shot = Shot { puck: own[pick].id, heading, power }
    position = position.after(:shot(shot)) else panic("the shot was refused")
    strike(tab, pick + 1, shot.heading, shot.power)

    // The animation works out its own slide and collapse, and has to end where the rules do.
    expect becomes_true(5s, () => tab.count(css(".streak")) == 0)
    expect becomes_true(10s, () => tab.count(css(".tiles .tile")) == position.floor.tile_count())
    standing = position_shown(tab).filter(line => not line.starts_with("Falling"))
    expect standing == described(position) and tab.count(css("ol li")) == number - 1

    expect becomes_true(5s, () => tab.count(css("ol li")) == number)
    expect position_shown(tab) == described(position)
  }

  tab.reload()
  expect position_shown(tab) == described(position)
}
