// Shows a shot as it plays out: the slide, then the cracks, and last of all the islands.
import ./rules/floor { Cause, Fall }
import ./rules/grid { Cell }
import ./rules/slide { Slide, ticks_a_second }
import ./scene { Scene }

// The last two match the lengths of the animations in the board's style sheets.
const breath = 250ms
const crack_step = 110ms
const crumble_time = 700ms
const island_time = 1700ms

// This is none between shots.
pub var scene: Scene? = none

pub fn clear() { @scene = none }

pub fn play(take slide: Slide) {
  falls = await show_slide(slide)
  await sleep(breath)
  await show_cracks(falls)

  island = cells_of(falls, :cut_off)
  if edit @scene is some(scene) and not island.is_empty() {
    scene.drop_island(island)
    await sleep(island_time)
  } else if not falls.is_empty() or (@scene?.sunk_count() else 0) > 0 {
    await sleep(crumble_time)
  }
}

// Returns the tiles that are then due to fall.
fn show_slide(take start: Slide) -> List<Fall> {
  var slide = start, seconds = 0.0
  @scene = Scene.during(slide)
  var last_frame = await Window.next_frame()
  while not slide.is_over() {
    now = await Window.next_frame()

    // A hidden tab gets no frames, so a long gap counts as a short one.
    seconds += min(now - last_frame, 100.0) / 1000.0
    last_frame = now
    while F64(slide.ticks) < seconds * F64(ticks_a_second) { slide.tick() }
    @scene = Scene.during(slide)
  }

  slide.worn_floor().falls()
}

fn show_cracks(falls: [Fall]) {
  for steps in 0..=falls.size {
    cells = cells_of(falls, :crumbled(steps))
    if cells.is_empty() { continue }
    if edit @scene is some(scene) { scene.crumble(cells) }
    await sleep(crack_step)
  }
}

fn cells_of(falls: [Fall], cause: Cause) -> List<Cell> {
  falls.filter(fall => fall.cause == cause).map(fall => fall.cell)
}
