// Shows a shot as it plays out: the slide, then the cracks, then the islands, and last any tremor.
import ./input/double_click
import ./rules/floor { Cause, Fall }
import ./rules/game { Game }
import ./rules/grid { Cell }
import ./rules/slide { Slide, ticks_a_second }
import ./scene { Scene }
import ./sound

const breath = 250ms
const crack_step = 110ms

// A pass lasts as long as a double click can, so that the second half can't pass for the rival.
const pass_time = double_click.time_limit

// These match the lengths of the animations in the board's style sheets.
const crumble_time = 700ms
const island_time = 1700ms
const shake_time = 900ms

// This is none between shots.
pub var scene: Scene? = none

pub fn clear() { @scene = none }

pub fn show_shot(take slide: Slide) {
  sound.play(:strike)
  falls = await show_slide(slide)
  await sleep(breath)
  await show_collapse(falls)
}

pub fn show_pass(game: Game) {
  @scene = Scene { ..Scene.at_rest(game), is_pass: true }
  await sleep(pass_time)
}

pub fn show_tremor(falls: [Fall]) {
  change(scene => scene.shake())
  sound.play(:rumble)
  await sleep(shake_time)
  await show_collapse(falls)
}

fn show_collapse(falls: [Fall]) {
  await show_cracks(falls)

  island = cells_of(falls, :cut_off)
  if not island.is_empty() {
    change(scene => scene.drop_island(island))
    sound.play(:rumble)
    await sleep(island_time)
  } else if not falls.is_empty() or (@scene?.sunk_count() else 0) > 0 {
    await sleep(crumble_time)
  }
}

// Returns the tiles that are then due to fall.
fn show_slide(take start: Slide) -> List<Fall> {
  var slide = start, seconds = 0.0
  @scene = Scene.during(slide)
  var last_frame = await Window.next_frame()
  while not slide.is_over() {
    now = await Window.next_frame()

    // A hidden tab gets no frames, so a long gap counts as a short one.
    seconds += min(now - last_frame, 100.0) / 1000.0
    last_frame = now
    while F64(slide.ticks) < seconds * F64(ticks_a_second) { slide.tick() }
    change(scene => scene = Scene.during(slide))
  }

  slide.worn_floor().falls()
}

fn show_cracks(falls: [Fall]) {
  for steps in 0..=falls.size {
    cells = cells_of(falls, :crumbled(steps))
    if cells.is_empty() { continue }
    change(scene => scene.crumble(cells))
    sound.play(:crack)
    await sleep(crack_step)
  }
}

// Changes the scene, and sounds any bumps and lost pucks that are new in it.
fn change(make_change: fn(edit Scene)) {
  var next = @scene else panic("no shot is playing")
  (bumps_before, sunk_before) = (next.bumps.size, next.sunk_count())
  make_change(edit next)
  for bump in next.bumps[bumps_before..] {
    sound.play(if bump.obstacle == :wall { :bounce(bump.speed) } else { :knock(bump.speed) })
  }

  if next.sunk_count() > sunk_before { sound.play(:sink) }
  @scene = next
}

fn cells_of(falls: [Fall], cause: Cause) -> List<Cell> {
  falls.filter(fall => fall.cause == cause).map(fall => fall.cell)
}
