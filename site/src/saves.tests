import random
import test_tabs { BrowserTab, becomes_true, css, open_tab, role, wait }
import ./helpers {
  count_shown, line_up, open_game, open_page, open_trick, play_out, position_shown, row, save_key,
  start_game, strike, tile_of,
}
import ./rules/arena { Arena }
import ./rules/slide { Tracking }

with test_tabs

// Each .json file is a save, and the .txt file beside it is what the page showed for that save when
// it was made. Players have such saves, so never edit these files to make a test pass.
const saved_games = embed "saved_games/"

fn saved_file(name: Str) -> Text {
  (_, bytes) = saved_games.first_where(file => file.0 == name) else panic("there's no {name}")
  bytes.utf8_lossy()
}

fn open_saved(text: Str) -> BrowserTab {
  tab = open_tab("/")
  tab.store(:local, save_key, text)
  tab.reload()
  tab
}

// The status, the position, and what each shot brought down.
fn game_shown(tab: BrowserTab) -> List<Text> {
  var lines = tab.texts(role(:status)) + position_shown(tab)
  for number in 1..=tab.count(css("ol li")) {
    lines.push(tab.texts(css("ol li:nth-child({number}) > *")).join(" "))
  }

  lines
}

test "a whole saved game, on each floor, gives the position that it always has" {
  name = "{each(Tracking.all).name}/{each(Arena.all).name}"
  expected = saved_file("{name}.txt").lines().map(line => copy line)
  expect game_shown(open_saved(saved_file("{name}.json"))) == expected
}

test "a save from before corners counted keeps its position, and they count from then on" {
  // Red's shot skipped over a corner of the hole.
  tab = open_saved(
    `{"setup":{"duel":{"arena":"rafts","computer":null}},"shots":[{"puck":0,"heading":281,"power":95}],"is_muted":true}`
  )

  expect tile_of(tab, 0) == (8, 4)
  strike(tab, 1, 0, 10)
  wait(4s)
  played = game_shown(tab)
  tab.reload()
  expect game_shown(tab) == played and tile_of(tab, 0) == (8, 4)
  expect (tab.stored(:local, save_key) else "").contains(`"power":10,"tracking":"whole_line"`)
}

test "a puck that clips a corner of the hole is lost, and stays lost after a reload" {
  tab = open_game(floor: "Rafts")
  strike(tab, 1, 281, 95)
  wait(6s)
  expect tab.is_visible("Red lost 1 puck.")
  played = game_shown(tab)
  tab.reload()
  expect game_shown(tab) == played
}

test "a reload keeps the game, and can't take back a shot that's under way" {
  tab = open_game()
  strike(tab, 2, 0, 20)
  wait(300ms)
  tab.reload()
  expect row(tab, 5) == "3222..22223" and tile_of(tab, 1) == (4, 4)
  expect tab.texts(css(".up strong")) == ["Gold"] and tab.is_visible("4 tiles crumbled.")
}

test "the computer takes its turn after a reload" {
  tab = open_page()
  strike(tab, 1, 270, 10)
  tab.reload()
  expect becomes_true(20s, () => tab.texts(css("ol b")) == ["2. Gold", "1. Red"])
}

// Waits for the computer's guide, and gives the shot as a save would have it.
fn computers_aim(tab: BrowserTab) -> Text {
  expect becomes_true(10s, () => is_showing_aim(tab))
  standing = [4, 5, 6, 7].filter(id => tab.count(css(".puck[data-id='{id}']")) == 1)
  for i, id in standing {
    if tab.attribute("Puck {i + 1}", "aria-pressed") == "true" {
      return "\"puck\":{id},\"heading\":{tab.value("Direction")},\"power\":{tab.value("Power")},"
    }
  }

  panic("no puck is picked")
}

fn is_showing_aim(tab: BrowserTab) -> Bool {
  tab.count(css(".guide")) == 1 and tab.is_disabled("Shoot")
}

fn shots_stored(tab: BrowserTab) -> List<Text> {
  shots = game_stored(tab).split('{').list().filter(part => part.starts_with(`"puck"`))
  shots.map(shot => copy shot.cut_text(`"tracking"`).0)
}

test "the computer takes the shot that it showed, once, through reloads and in a second tab" {
  set_time_limit(120s)
  tab = open_game(rival: "Sharp")
  strike(tab, 1, 270, 10)
  aim = computers_aim(tab)
  for _ in 0..3 {
    tab.reload()
    expect computers_aim(tab) == aim
  }

  second = open_page()
  expect computers_aim(second) == aim
  wait(15s)
  for each_tab in [tab, second] { expect each_tab.texts(css("ol b")) == ["2. Gold", "1. Red"] }
  expect shots_stored(tab)[1] == aim
}

test "in a save from before its aim was kept, the computer shows one shot and takes it" {
  tab = open_saved(
    `{"setup":{"duel":{"arena":"well","computer":"sharp","first":"red"}},"shots":[{"puck":0,"heading":270,"power":10,"tracking":"whole_line"}],"last_duel":{"arena":"well","computer":"sharp","first":"red"},"solved":["the_neck"],"is_muted":true}`
  )

  expect row(tab, 8) == "42232223334" and tile_of(tab, 0) == (0, 8)
  aim = computers_aim(tab)
  tab.reload()
  expect computers_aim(tab) == aim
  wait(15s)
  expect tab.texts(css("ol b")) == ["2. Gold", "1. Red"] and shots_stored(tab)[1] == aim
  tab.click("Trick shots")
  expect tab.texts(css(".choice:has(.solved) b")) == ["The Neck"]
}

test "a new game forgets the computer's aim, and the same opening gets other answers" {
  set_time_limit(120s)
  tab = open_game(rival: "Sharp")
  tab.set_frame_rate(10)
  var answers = Set<Text>()
  for _ in 0..20 {
    strike(tab, 1, 270, 10)
    answers.add(computers_aim(tab))
    start_game(tab, rival: "Sharp")
    wait(5s)
    expect tab.count(css(".tile")) == 120 and tab.count(css("ol li")) == 0
    expect tab.texts(css(".up strong")) == ["Red"] and tab.is_enabled("Shoot")
  }

  expect answers.size > 10
}

test "a tab drops its aim for that of a new game in another, even in the same position" {
  tab = open_game(rival: "Sharp")
  tab.set_frame_rate(10)
  strike(tab, 1, 270, 10)
  (other_game, other_aim) = (tab.stored(:local, save_key), computers_aim(tab))
  start_game(tab, rival: "Sharp")
  strike(tab, 1, 270, 10)
  expect computers_aim(tab) != other_aim
  tab.store(:local, save_key, other_game, is_heard: each(true, false))
  wait(15s)
  expect tab.texts(css("ol b")) == ["2. Gold", "1. Red"] and shots_stored(tab)[1] == other_aim
}

test "the computer shows its aim and takes its shot when nothing can be saved" {
  tab = open_game(rival: "Gentle")
  is_full_first = each(true, false)
  tab.set_storage_full(is_full_first)
  strike(tab, 1, 270, 10)
  tab.set_storage_full(true)
  aim = computers_aim(tab)
  wait(15s)
  expect tab.texts(css("ol b")) == ["2. Gold", "1. Red"] and tab.is_enabled("Shoot")

  // Switching the sound saves all that's waiting.
  tab.set_storage_full(false)
  tab.click("Sound")
  expect shots_stored(tab)[1] == aim
}

test "solved tricks, and the choices for a game, are remembered" {
  _ = open_game(rival: "Sharp", floor: "Lace")
  tab = open_trick("The Neck")
  strike(tab, 1, 90, 30)
  wait(5s)
  tab.click("Next trick")
  strike(tab, 1, 0, 5)
  wait(5s)
  tab.reload()
  tab.click("Trick shots")
  expect tab.texts(css(".choice:has(.solved) b")) == ["The Neck"]
  tab.click("Close")
  tab.click("New game")
  expect tab.texts(css(".choice[aria-pressed=true] b")) == ["Sharp", "Lace"]
}

test "Gold opens a rematch, also after a reload, but Red opens the next new game" {
  tab = open_game(floor: "Rafts")
  tab.set_frame_rate(4)
  play_out(tab, [(2, 13, 98), (1, 153, 98), (1, 195, 93)])
  expect tab.is_visible("Red wins")
  tab.click("Play again")
  expect tab.texts(css(".up strong")) == ["Gold"]
  tab.reload()
  expect tab.texts(css(".up strong")) == ["Gold"]
  tab.click("New game")
  expect tab.texts(css(".choice[aria-pressed=true] b")) == ["A friend", "Rafts"]
  tab.click("Start")
  expect tab.texts(css(".up strong")) == ["Red"]
}

fn offers_tremors(tab: BrowserTab) -> Bool {
  tab.click("New game")
  is_on = tab.is_checked("Tremors")
  tab.click("Cancel")
  is_on
}

test "a save from before tremors plays on without them, and is no choice of them" {
  set_time_limit(120s)
  duel = `{"arena":"well","computer":null,"first":"red"}`
  pair = `{"puck":0,"heading":180,"power":5,"tracking":"whole_line"},{"puck":4,"heading":0,"power":5,"tracking":"whole_line"}`
  shots = List.filled(6, pair).join(",")
  tab = open_saved(
    "\{\"setup\":\{\"duel\":{duel}},\"shots\":[{shots}],\"last_duel\":{duel},\"solved\":[\"the_neck\"],\"is_muted\":true,\"seed\":7}"
  )
  tab.set_frame_rate(4)
  expect tab.count(css("ol li")) == 12 and tab.count(css(".tile")) == 120 and count_shown(tab) == ""
  for number in 0..5 {
    if number == 2 { tab.reload() }
    play_out(tab, [(1, 180, 5), (1, 0, 5)])
  }

  tab.reload()
  expect tab.count(css("ol li")) == 22 and tab.count(css(".tile")) == 120
  tab.click("Trick shots")
  expect tab.texts(css(".choice:has(.solved) b")) == ["The Neck"]
  tab.click("Close")
  expect offers_tremors(tab)

  start_game(tab, has_tremors: false)
  tab.reload()
  expect not offers_tremors(tab)
}

test "a rematch of a game from before tremors is no choice of them, but Start with the same is" {
  tab = open_saved(saved_file("whole_line/rafts.json"))
  tab.click("Play again")
  tab.press("p")
  wait(1s)
  expect count_shown(tab) == "" and offers_tremors(tab)
  expect game_stored(tab)
    .starts_with(`{"setup":{"duel":{"arena":"rafts","computer":null,"first":"gold"}},"shots":[{`)

  // This one is again Red's to open, so only the choice sets it apart from the old game.
  tab.store(:local, save_key, saved_file("whole_line/rafts.json"))
  start_game(tab, floor: "Rafts", has_tremors: false)
  tab.press("p")
  wait(1s)
  expect not offers_tremors(tab)
}

// The seed is random, so this stops where its number begins.
fn stored_up_to_seed(tab: BrowserTab) -> Text {
  (rest, seed) = (tab.stored(:local, save_key) else "").cut_text(`,"seed":`)
  expect seed?.strip_suffix("}")?.to_int() is not none
  rest
}

test "a duel, a pass, a shot and a trick are written to storage just as they always were" {
  has_tremors = each(true, false)
  duel = "\{\"arena\":\"lace\",\"computer\":null,\"first\":\"red\",\"has_tremors\":{has_tremors}}"
  pass = `{"puck":-1,"heading":0,"power":5,"tracking":"ticks_only","is_pass":true}`
  shot = `{"puck":4,"heading":0,"power":5,"tracking":"whole_line","is_pass":false}`
  choices = "\"last_duel\":{duel},\"solved\":[],\"is_muted\":true"

  tab = open_game(floor: "Lace", has_tremors: has_tremors)
  tab.click("Pass")
  wait(1s)
  strike(tab, 1, 0, 5)
  expect stored_up_to_seed(tab)
    == "\{\"setup\":\{\"duel\":{duel}},\"shots\":[{pass},{shot}],{choices}"
  expect stored_up_to_seed(open_trick("The Neck"))
    == "\{\"setup\":\{\"trick\":\"the_neck\"},\"shots\":[],{choices}"
}

test "the choice of tremors outlasts a trick, and Cancel doesn't change it" {
  expect offers_tremors(open_page())
  has_tremors = each(true, false)
  _ = open_game(has_tremors: has_tremors)
  tab = open_trick("The Neck")
  for button in ["New game", "Tremors", "Cancel"] { tab.click(button) }
  tab.reload()
  expect offers_tremors(tab) == has_tremors
}

test "a new game in one tab is the game in the others, which warn before they end it" {
  (first, second) = (open_game(), open_game(floor: "Flagstones"))
  strike(second, 1, 270, 10)
  wait(4s)
  expect row(first, 8) == "53344344445" and row(second, 8) == "53344344445"
  first.click("New game")
  expect first.is_visible("This ends the game that you're playing.")
  first.reload()
  expect row(first, 8) == "53344344445"
}

test "a tab that slept through another's shot catches up, and doesn't save over it" {
  tab = open_game()
  later = `{"setup":{"duel":{"computer":null}},"shots":[{"puck":0,"heading":270,"power":10}],"is_muted":true}`
  tab.store(:local, save_key, later, is_heard: false)
  match each("shoot", "pass", "wake") {
    "shoot" => strike(tab, 2, 0, 20)
    "pass" => tab.click("Pass")
    else => {
      tab.hide()
      tab.show()
    }
  }

  wait(4s)
  expect tab.stored(:local, save_key) == later and row(tab, 8) == "42232223334"
}

test "a tab keeps its game and its aim when the sound is switched, or the save is lost" {
  set_time_limit(120s)
  tab = open_game()
  strike(tab, 1, 270, 10)
  wait(2s)
  line_up(tab, 2, 123, 5)
  match each("sound", "cleared", "damaged") {
    "sound" => open_page().click("Sound")
    "cleared" => tab.store(:local, save_key, none)
    else => tab.store(:local, save_key, "\{oops")
  }

  tab.click("Sound")
  wait(1s)
  expect row(tab, 8) == "42232223334" and tab.texts(css(".figure")) == ["123°", "5%"]
  tab.click("Shoot")
  expect open_page().texts(css("ol b")) == ["2. Gold", "1. Red"]
}

test "the computer in an old tab doesn't save over the game that's been played since" {
  old_tab = open_page()
  strike(old_tab, 1, 270, 10)
  old_tab.hide()
  new_tab = open_game(floor: "Flagstones")
  strike(new_tab, 1, 270, 10)
  new_tab.close()
  old_tab.show()
  wait(10s)
  expect row(open_page(), 8) == "53344344445"
}

test "a shot in an old tab doesn't take back the shots that have been played since" {
  old_tab = open_game()
  new_tab = open_page()
  for heading in [270, 90] {
    strike(new_tab, 1, heading, 10)
    wait(3s)
  }

  strike(old_tab, 2, 0, 20)
  expect open_page().texts(css("ol b")) == ["3. Red", "2. Gold", "1. Red"]
}

// The save as far as its last shot, so a game that has gone on begins with what it was before.
fn game_stored(tab: BrowserTab) -> Text {
  (game, rest) = (tab.stored(:local, save_key) else "").cut_text(`],"last_duel"`)
  expect rest is not none
  game
}

test "whatever three tabs do at once, only a new game takes back a shot, and they end up alike" {
  set_time_limit(120s)
  seed = each(0..6)
  has_passes = seed >= 4
  var rng = random.new(seed)
  rival = ["A friend", "Gentle"][seed % 2]
  tabs = [open_game(rival: rival), open_page(), open_page()]
  for tab in tabs { tab.set_frame_rate(4) }
  var game = game_stored(tabs[0]), is_hidden = [false; 3]
  for _ in 0..20 {
    number = rng.below(3)
    tab = tabs[number]
    if is_hidden[number] { tab.show() }
    is_hidden[number] = false
    match rng.below(10) {
      0 => {
        start_game(tab, rival: rival, floor: Arena.all[rng.below(4)].label)
        game = game_stored(tab)
        expect game.ends_with(`"shots":[`)
      }
      1 => tab.reload()
      2 => {
        tab.hide()
        is_hidden[number] = true
      }
      else => if tab.is_enabled("Shoot") {
        shots = tab.count(css("ol li"))
        if has_passes and rng.chance(0.5) {
          tab.click("Pass")
        } else {
          strike(tab, 1, rng.below(360), 10)
        }

        expect game_stored(tab).split_text("heading").list().size - 1 == shots + 1
      }
    }

    wait([0ms, 500ms, 3s][rng.below(3)])
    expect game_stored(tab).starts_with(game)
    game = game_stored(tab)
  }

  for number, tab in tabs {
    if is_hidden[number] { tab.show() }
  }

  wait(15s)
  expect game_stored(tabs[0]).starts_with(game)
  saved_position = game_shown(open_page())
  for tab in tabs { expect game_shown(tab) == saved_position }
}

test "whatever three tabs reload, each of the computer's turns has one aim, which is its shot" {
  set_time_limit(120s)
  seed = each(0..4)
  var rng = random.new(seed)

  // The computer opens half of these games, as it does a rematch.
  first = ["red", "gold"][seed % 2]
  duel = "\{\"arena\":\"flagstones\",\"first\":\"{first}\"}"
  tabs = [open_saved("\{\"setup\":\{\"duel\":{duel}},\"is_muted\":true}"), open_page(), open_page()]
  for tab in tabs { tab.set_frame_rate(10) }

  // What was shown for each of the game's shots, by its number from 0.
  var aims = Map<Int, Text>()
  for _ in 0..40 {
    tab = tabs[rng.below(3)]
    if tab.is_enabled("Shoot") {
      strike(tab, 1, rng.below(360), 5)
    } else if rng.chance(0.5) {
      tab.reload()
    }

    wait([0ms, 300ms, 900ms][rng.below(3)])
    for other in tabs {
      if not is_showing_aim(other) { continue }
      aim = computers_aim(other)
      expect aims.get_or_insert(other.count(css("ol li")), aim) == aim
    }
  }

  wait(15s)
  expect aims.size >= 2
  for number, aim in aims { expect shots_stored(tabs[0])[number] == aim }
}

test "a damaged save, or one with a shot out of turn, opens a fresh floor" {
  tab = open_tab("/")
  text = each(
    "\{oops",
    `{"shots":[{"puck":4,"heading":0,"power":50}]}`,
    `{"shots":[{"puck":0,"heading":0,"power":5000}]}`,
  )
  tab.store(:local, save_key, text)
  tab.reload()
  expect tab.count(css(".tile")) == 120 and tab.count(css("ol li")) == 0 and tab.is_enabled("Shoot")
}

test "a saved pass is replayed, unless it's the computer's or in a trick" {
  (setup, passes) = each(
    (`{"duel":{"computer":null}}`, 2),
    (`{"duel":{"computer":"gentle"}}`, 1),
    (`{"trick":"the_neck"}`, 0),
  )

  pass = `{"puck":-1,"heading":0,"power":5,"tracking":"ticks_only","is_pass":true}`
  tab = open_saved("\{\"setup\":{setup},\"shots\":[{pass},{pass}],\"is_muted\":true}")
  expect tab.texts(css("ol span")) == List.filled(passes, "Passed.")
  expect tab.attribute("Sound", "aria-pressed") == "false"
}

test "the game goes on when nothing can be saved" {
  tab = open_game()
  tab.set_storage_full(true)
  strike(tab, 2, 0, 20)
  wait(4s)
  expect row(tab, 5) == "3222..22223"
}

test "shots that couldn't be saved aren't taken back, and are saved once there's room" {
  tab = open_game(floor: "Flagstones")
  for number, is_full in [false, true, true, false] {
    tab.set_storage_full(is_full)
    strike(tab, 1, 90 + 180 * (number % 2), 5)
    wait(2s)
    tab.hide()
    tab.show()
    expect tab.count(css("ol li")) == number + 1
  }

  expect open_page().count(css("ol li")) == 4
}

test "the sound stays off once it's been turned off" {
  tab = open_tab("/")
  expect tab.attribute("Sound", "aria-pressed") == "true"
  tab.click("Sound")
  tab.reload()
  expect tab.attribute("Sound", "aria-pressed") == "false"
}
