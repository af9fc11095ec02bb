// Compares slides with lines that are ruled across the floor. The models here share no code and no
// constants with the slide, so that one slip can't change both.
import random { Rng }
import ./arena { Arena }
import ./floor { Floor, Strength }
import ./puck { Puck }
import ./slide { Heading, Power, Shot, Slide }
import ./vector { Vector }

// The nearest and the farthest that a puck's center can get, along either side of the room.
const near = 0.38
const far = 10.62

// The cells that a straight line runs through, in order. It's tried against each cell by itself.
fn cells_along(from: Vector, to: Vector) -> List<Int> {
  var found = List<(F64, Int)>()
  for row in whole(min(from.y, to.y))..=whole(max(from.y, to.y)) {
    for column in whole(min(from.x, to.x))..=whole(max(from.x, to.x)) {
      (across, down) = (span(from.x, to.x, column), span(from.y, to.y, row))
      (enters, leaves) = (max(across.0, down.0), min(across.1, down.1))
      if (leaves - enters) * (to - from).length() > 1e-9 { found.push((enters, row * 11 + column)) }
    }
  }

  found.sort_with((a, b) => a.0 < b.0)
  found.map(it => it.1)
}

// The part of a line, from 0 to 1, that lies within one column or row.
fn span(from: F64, to: F64, band: Int) -> (F64, F64) {
  if from == to { return (0.0, 1.0) }
  (a, b) = ((F64(band) - from) / (to - from), (F64(band + 1) - from) / (to - from))
  (max(0.0, min(a, b)), min(1.0, max(a, b)))
}

fn whole(coordinate: F64) -> Int { coordinate.floor().to_int() else panic("not a number") }

fn cell_of(point: Vector) -> Int { whole(point.y) * 11 + whole(point.x) }

// Where a puck that meets no other starts, banks and stops, worked out with no ticks.
fn ruled_line(start: Vector, heading: Heading, length: F64) -> List<Vector> {
  radians = F64(heading).to_radians()
  var points: List<Vector> = [start]
  var place = start, way = Vector { x: radians.sin(), y: -radians.cos() }, left = length
  loop {
    (to_side, to_end) = (distance_to_wall(place.x, way.x), distance_to_wall(place.y, way.y))
    leg = min(left, min(to_side, to_end))
    place += way * leg
    points.push(place)
    if leg == left { return points }

    // A puck's range goes by the square of its speed.
    if leg == to_side { way.x = -way.x } else { way.y = -way.y }
    left = (left - leg) * 0.88 * 0.88
  }
}

fn distance_to_wall(coordinate: F64, way: F64) -> F64 {
  if way.abs() < 1e-12 {
    1000.0
  } else {
    ((if way > 0.0 { far } else { near }) - coordinate) / way
  }
}

// The cells that a line visits, as far as the first that has no tile.
fn visited(floor: Floor, points: [Vector]) -> List<Int> {
  var cells: List<Int> = [cell_of(points[0])]
  for i in 1..points.size {
    for cell in cells_along(points[i - 1], points[i]) {
      if cells.last() != cell { cells.push(cell) }
      if floor.tiles[cell] is none { return cells }
    }
  }

  cells
}

// Ticks make a slide a little longer or shorter than its ruled line, but never move it off that.
const range_error = 0.1

fn expect_ruled_line(floor: Floor, start: Vector, heading: Heading, power: Power) {
  puck = Puck { id: 0, team: :red, position: start }
  slide = Slide(floor, [puck], Shot { puck: 0, heading, power }).finished()
  end = slide.pucks[0].position
  cells = slide.crossings.map(cell => Int(cell)) + [cell_of(end)]
  range = F64(power) / 5.0
  shortest = visited(floor, ruled_line(start, heading, range - range_error))
  longest = visited(floor, ruled_line(start, heading, range + range_error))
  expect shortest.size <= cells.size <= longest.size
  expect cells == longest[..cells.size]
  if floor.tiles[cell_of(end)] is not none {
    expect ruled_line(start, heading, range).last() is some(stop)
      and (end - stop).length() < range_error
  }
}

test "at every heading, slow or fast, an opening shot crosses just the tiles on its line" {
  set_time_limit(120s)
  game = each(Arena.well, Arena.rafts).opening(:red)
  for heading in 0..360 {
    for power in [5, 24, 61, 95, 100] {
      expect_ruled_line(game.floor, game.pucks[heading % 2].position, heading, power)
    }
  }
}

fn holed_floor(edit rng: Rng) -> Floor {
  share = rng.float() * 0.25
  Floor { tiles: List.filled_by(121, _ => if rng.chance(share) { none } else { Strength(5) }) }
}

// Somewhere on a tile, within this many tiles of the top left corner.
fn any_place(floor: Floor, reach: F64, edit rng: Rng) -> Vector? {
  place = Vector { x: near + rng.float() * reach, y: near + rng.float() * reach }
  if floor.tiles[cell_of(place)] is none { none } else { place }
}

test "from anywhere, a puck banks along its line, and falls in the first hole on it" (seed: u32) {
  var rng = random.new(seed)
  floor = holed_floor(edit rng)
  for _ in 0..20 {
    start = any_place(floor, far - near, edit rng) else continue
    expect_ruled_line(floor, start, rng.below(360), rng.between(5, 100))
  }
}

// Up to eight pucks, which may be packed in a corner or spread over the floor.
fn crowd(floor: Floor, edit rng: Rng) -> List<Puck> {
  reach = 2.0 + rng.float() * (far - near - 2.0)
  var pucks = List<Puck>()
  for _ in 0..40 {
    position = any_place(floor, reach, edit rng) else continue
    if pucks.size < 8 and pucks.all(puck => (puck.position - position).length() > 0.76) {
      pucks.push(Puck { id: pucks.size, team: :red, position })
    }
  }

  pucks
}

// The cells that the pucks left in one tick, going by where they were before and after it.
fn cells_left(floor: Floor, before: [Puck], after: [Puck]) -> List<Int> {
  var left = List<Int>()
  for i, puck in after {
    (from, to) = (before[i].position, puck.position)
    if from == to { continue }
    expect floor.tiles[cell_of(from)] is not none and (to - from).length() < 0.07
    cells = visited(floor, [from, to])
    expect cells.last() == cell_of(to)
    left.extend(cells[..cells.size - 1])
  }

  left
}

fn expect_room_for_all(floor: Floor, pucks: [Puck]) {
  expect pucks.all(puck => near <= puck.position.x <= far and near <= puck.position.y <= far)
  standing = pucks.filter(puck => floor.tiles[cell_of(puck.position)] is not none)
  for i, puck in standing {
    expect standing[..i].all(other => (other.position - puck.position).length() > 0.759999)
  }
}

test "in a crowd among holes, each puck wears its own line, and none overlaps or jumps" (
  seed: u32,
) {
  set_time_limit(120s)
  var rng = random.new(seed)
  for _ in 0..5 {
    floor = holed_floor(edit rng)
    pucks = crowd(floor, edit rng)
    if pucks.size < 2 { continue }
    heading = (pucks[1].position - pucks[0].position).degrees() + rng.between(-15, 15)
    shot = Shot { puck: 0, heading: heading.floor_mod(360), power: rng.between(5, 100) }
    var slide = Slide(floor, pucks, shot), expected = List<Int>()
    while not slide.is_over() {
      before = copy slide.pucks
      slide.tick()
      expected.extend(cells_left(floor, before, slide.pucks))
      expect_room_for_all(floor, slide.pucks)
      expect slide.ticks < 3 * 240
    }

    expect slide.crossings.map(cell => Int(cell)) == expected
  }
}

// Equal pucks trade speed along the line between their centers, and part at 0.94 of the speed at
// which they met. A tick is up to 0.07 of a tile, and a knock comes that much early.
test "at any angle and speed, a knock sends both pucks off as it would two billiard balls" (
  seed: u32,
) {
  var rng = random.new(seed)
  (heading, power) = (rng.below(360), rng.between(20, 100))
  way = Vector.heading(heading)
  line = Vector.heading(heading + rng.between(-85, 85))
  target = Vector { x: 5.5, y: 5.5 }
  run_up = 0.1 + rng.float() * 2.9
  start = target - line * 0.76 - way * run_up
  (striker, struck) = each((0, 1), (1, 0))
  pucks = List.filled_by(2, id => Puck {
    id,
    team: :red,
    position: if id == striker { start } else { target },
  })

  floor = Floor { tiles: List.filled(121, some(Strength(5))) }
  var slide = Slide(floor, pucks, Shot { puck: striker, heading, power })
  while slide.bumps.is_empty() and not slide.is_over() { slide.tick() }

  arrival = way * (2.0 * 7.0 * (F64(power) / 5.0 - run_up)).sqrt()
  passed_on = line * (arrival.dot(line) * (1.0 + 0.94) / 2.0)
  for (id, place, velocity) in [
    (striker, target - line * 0.76, arrival - passed_on),
    (struck, target, passed_on),
  ] {
    expect (slide.velocities[id] - velocity).length() < 0.08
    expect (slide.pucks[id].position - place).length() < 0.08
  }

  // Nothing else touches either puck, until one of them meets the wall.
  while slide.bumps.size == 1 and not slide.is_over() { slide.tick() }
  expect slide.bumps[1..].all(bump => bump.obstacle == :wall)
}
