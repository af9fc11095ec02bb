import ./arena { Arena }
import ./grid { cell_count }
import ./floor { patched }
import ./helpers { puck_at }
import ./puck { center_of }

fn played(floor: Floor, pucks: [Puck], heading: Heading, power: Power) -> Slide {
  Slide(floor, pucks, Shot { puck: 0, heading, power }).finished()
}

test "a puck slides a tile for each 5 of power, and crosses the tiles that it leaves" {
  slide = played(patched([]), [puck_at(0, 0, 0)], 90, 20)
  expect slide.pucks[0].position.x.is_near(4.5, 0.05)
  expect slide.crossings == [0, 1, 2, 3]
}

test "a diagonal through the corners crosses only the tiles on it" {
  expect played(patched([]), [puck_at(0, 0, 0)], 135, 21).crossings == [0, 12, 24]
}

test "a tile that's crossed on the way to the wall and back is crossed twice" {
  slide = played(patched([]), [puck_at(0, 2, 0)], 270, 30)
  expect slide.crossings == [2, 1, 0, 1, 2]
  expect slide.bumps.map(bump => bump.obstacle) == [:wall]
}

test "a bank off two walls slows a puck twice, even if it meets both in one tick" {
  ends =
    [93, 94, 95].map(power => played(patched([]), [puck_at(0, 4, 8)], 243, power).pucks[0].position)
  expect ends[0].x < ends[1].x < ends[2].x < ends[0].x + 0.3
}

test "a shot from an old save still skips a corner, and is slowed once by two walls" {
  skip = Shot { puck: 0, heading: 281, power: 95, tracking: :ticks_only }
  expect Arena.rafts.opening(:red).slide(skip).finished().pucks[0].cell() == 52
  bank = Shot { puck: 0, heading: 243, power: 94, tracking: :ticks_only }
  expect Slide(patched([]), [puck_at(0, 4, 8)], bank).finished().pucks[0].cell() == 65
}

test "a puck that's hit full on takes over the slide, and wears the floor too" {
  slide = played(patched([]), [puck_at(0, 0, 0), puck_at(1, 3, 0)], 90, 25)
  expect slide.pucks.map(puck => puck.cell()) == [2, 6]
  expect slide.crossings == [0, 1, 3, 4, 5]
}

test "a glancing hit sends the pucks off to either side" {
  slide = played(patched([]), [puck_at(0, 1, 5), puck_at(1, 4, 5)], 83, 35)
  expect slide.pucks[0].position.y < 5.0 and slide.pucks[1].position.y > 6.0
}

test "no puck is fast enough to jump a hole" {
  slide = played(patched(["5.5"]), [puck_at(0, 0, 0)], 90, 100)
  expect slide.pucks[0].cell() == 1 and slide.crossings == [0]
}

test "a puck whose center clips a corner of the hole falls in, at every power that gets it there" {
  game = Arena.rafts.opening(:red)
  slide = played(game.floor, game.pucks, 281, each(70..=100))
  expect slide.pucks[0].cell() == 60 and slide.crossings == [79, 78, 77, 66, 67, 68, 69, 70, 71]
}

test "a clipped corner of a tile is a crossing, at every power" {
  slide = played(patched([]), [puck_at(0, 0, 0)], 134, each(10..=100))
  expect slide.crossings[..2] == [0, 1]
}

test "a true diagonal passes between two holes that meet at a corner, at every power" {
  slide = played(patched(["5.", ".5"]), [puck_at(0, 0, 0)], 135, each(least_power..=full_power))
  expect slide.crossings[0] == 0 and not slide.crossings.has(1) and not slide.crossings.has(11)
}

test "a puck that has fallen is in nobody's way" {
  slide = played(patched(["555."]), [puck_at(0, 0, 0), puck_at(1, 3, 0)], 90, 50)
  expect slide.bumps.is_empty() and slide.pucks[0].cell() == 3
}

// How far a straight line runs inside a cell, measured in tiny steps.
fn length_inside(cell: Cell, from: Vector, to: Vector) -> F64 {
  var length = 0.0
  for step in 0..1000 {
    offset = from + (to - from) * (F64(step) / 1000.0) - center_of(cell)
    if offset.x.abs() < 0.5 and offset.y.abs() < 0.5 { length += (to - from).length() / 1000.0 }
  }

  length
}

test "at any heading, a straight slide crosses each tile on its line once" (heading: Heading) {
  slide = played(patched([]), [puck_at(0, 5, 5)], heading, 24)
  end = slide.pucks[0]
  for cell in 0..cell_count {
    length = length_inside(cell, center_of(60), end.position)
    count = slide.crossings.count(it => it == cell)
    expect count <= 1
    if length > 0.05 and cell != end.cell() { expect count == 1 }
    if cell == end.cell() { expect count == 0 }
    if count == 1 {
      expect distance_to_line(cell, center_of(60), end.position) < 0.71
    }
  }
}

fn distance_to_line(cell: Cell, from: Vector, to: Vector) -> F64 {
  along = (to - from).with_length(1.0)
  (center_of(cell) - from).dot(Vector { x: -along.y, y: along.x }).abs()
}

test "in a crowded corner, pucks never overlap or leave the room, and soon stop" (
  heading: Heading,
  power: Power,
) {
  pucks = List.filled_by(8, id => puck_at(id, 2 - id % 3, 2 - id / 3))
  var slide = Slide(patched([]), pucks, Shot { puck: 0, heading, power })
  while not slide.is_over() {
    slide.tick()
    expect slide.ticks < 3 * ticks_a_second
    for puck in slide.pucks {
      expect 0.38 <= puck.position.x <= 10.62 and 0.38 <= puck.position.y <= 10.62
      expect slide.pucks.count(other => (other.position - puck.position).length() < 0.7599) == 1
    }
  }
}
