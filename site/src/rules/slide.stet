// How pucks slide, bounce and knock each other. A slide goes in fixed ticks, so a shot always turns
// out the same, whether it's being played, forecast or watched at any frame rate.
import ./floor { Floor }
import ./grid { Cell, are_touching, side }
import ./puck { Puck, cell_under, radius }
import ./vector { Vector }

pub const ticks_a_second = 240
const tick_seconds = 1.0 / F64(ticks_a_second)

// How many tiles a shot slides at full power, if it meets nothing.
const longest_slide = 20.0

// How much speed a puck loses, in tiles a second each second.
const friction = 7.0

// The share of its speed that's kept after meeting the wall, and after meeting a puck.
const wall_bounce = 0.88
const puck_bounce = 0.94

pub const least_power = 5
pub const full_power = 100

pub type Heading = Int where 0 <= it < 360
pub type Power = Int where least_power <= it <= full_power

// A line that runs through less of a tile than this only touches its corner. It allows for
// rounding, so that a true diagonal goes from corner to corner.
const hairsbreadth = 1e-9

// A shot is followed along its whole line. It once was looked at only at each tick, which could
// miss a tile's corner, or the second of two walls. Games that were saved then still have such
// shots, and have to replay as they were played.
pub type Tracking = whole_line | ticks_only

pub data Shot { puck: Int, heading: Heading, power: Power, tracking: Tracking = :whole_line }

pub type Obstacle = wall | puck(id: Int)
pub data Bump { obstacle: Obstacle, place: Vector, speed: F64 }

// The cells that a puck has been on, from where it began to where it is.
pub spec data Route { cells: List<Cell> }

// It goes a cell at a time, and never goes on from a hole.
pub spec fn Route.is_unbroken(self, floor: Floor) -> Bool {
  @cells.size > 0 and every i in 1..@cells.size {
    floor.has_tile(@cells[i - 1])
      and @cells[i] != @cells[i - 1]
      and are_touching(@cells[i - 1], @cells[i])
  }
}

pub spec fn Route.times_left(self, cell: Cell) -> Int {
  @cells.count(it => it == cell) - if @cells.last() == cell { 1 } else { 0 }
}

// The floor doesn't change while pucks slide. A puck that has gone over an edge stays in the list,
// where it fell.
pub type Slide {
  pub readonly floor: Floor,
  tracking: Tracking,
  pub readonly pucks: List<Puck>,
  pub readonly velocities: List<Vector>,
  pub readonly crossings: List<Cell> = [],
  pub readonly bumps: List<Bump> = [],
  pub readonly ticks: Int = 0,
  pub readonly routes: ProofOnly<List<Route>>,
}
  claim @velocities.size == @pucks.size and @routes.size == @pucks.size

  // A puck that's over a hole has stopped.
  claim every i in 0..@pucks.size {
    @velocities[i].is_zero() or @floor.has_tile(@pucks[i].cell())
  }

  // Each puck came to where it is by way of tiles, and each tile that it left is one crossing.
  claim every i in 0..@pucks.size {
    @routes[i].is_unbroken(@floor) and @routes[i].cells.last() == @pucks[i].cell()
  }
  claim every cell: Cell {
    @crossings.count(it => it == cell) == @routes.sum(route => route.times_left(cell))
  }

pub fn Slide.new(floor: Floor, pucks: [Puck], shot: Shot) -> Slide {
  require pucks.all(puck => puck.id != shot.puck or floor.has_tile(puck.cell()))
  claim result.floor == floor and identical(result.pucks, pucks) and result.crossings.is_empty()
  claim every i, puck in pucks { result.routes[i].cells == [puck.cell()] }
  claim every i, puck in pucks { puck.id == shot.puck or result.velocities[i].is_zero() }

  distance = longest_slide * F64(shot.power) / F64(full_power)
  launch = Vector.heading(shot.heading) * (2.0 * friction * distance).sqrt()
  Slide {
    floor: copy floor,
    tracking: shot.tracking,
    pucks,
    velocities: pucks.map(puck => if puck.id == shot.puck { launch } else { Vector {} }),
    routes: proof_only(pucks.map(puck => Route { cells: [puck.cell()] })),
  }
}

pub fn Slide.worn_floor(self) -> Floor { @floor.worn(@crossings) }

pub fn Slide.is_over(self) -> Bool { @velocities.all(velocity => velocity.is_zero()) }

pub fn Slide.finished(take self) -> Slide {
  claim are_same_pucks(result.pucks, old @pucks)
  claim result.is_over() and result.floor == old @floor
  claim have_same_starts(result.routes, old @routes)
  claim if are_apart(old @pucks, old @floor) { are_apart(result.pucks, result.floor) }

  var slide = self
  while not slide.is_over() { slide.tick() }
  slide
}

// The same pucks in the same order, wherever they've moved to.
pub spec fn are_same_pucks(now: [Puck], before: [Puck]) -> Bool {
  now.size == before.size
    and every i in 0..now.size { now[i].id == before[i].id and now[i].team == before[i].team }
}

pub spec fn have_same_starts(now: [Route], before: [Route]) -> Bool {
  now.size == before.size
    and every i in 0..now.size { now[i].cells.first() == before[i].cells.first() }
}

// No two pucks that are standing overlap.
pub spec fn are_apart(pucks: [Puck], floor: Floor) -> Bool {
  every a in pucks {
    every b in pucks {
      if a.id != b.id and floor.has_tile(a.cell()) and floor.has_tile(b.cell()) {
        not (reaches_into(a, b) and reaches_into(b, a))
      }
    }
  }
}

// Pucks overlap if their centers are less than a puck's width apart.
pub spec fn reaches_into(a: Puck, b: Puck) -> Bool {
  (across, down) = (a.position.x - b.position.x, a.position.y - b.position.y)
  across * across + down * down < 0.76 * 0.76
}

pub fn Slide.tick(edit self) {
  claim are_same_pucks(@pucks, old @pucks)
  claim if are_apart(old @pucks, @floor) { are_apart(@pucks, @floor) }
  claim @floor == old @floor and have_same_starts(@routes, old @routes)

  for index in 0..@pucks.size {
    if @velocities[index].is_zero() { continue }
    for other in 0..@pucks.size {
      if other != index { @knock(index, other) }
    }

    @glide(index)
  }

  @ticks += 1
}

// If two pucks are about to touch, they trade speed along the line between their centers.
fn Slide.knock(edit self, index: Int, other: Int) {
  proved require 0 <= index < @pucks.size and @floor.has_tile(@pucks[index].cell())
  claim identical(self, Slide { ..old self, velocities: @velocities, bumps: @bumps })

  gap = @pucks[other].position - @pucks[index].position
  closing = @velocities[index] - @velocities[other]
  seconds = seconds_to_touch(gap, closing) else return
  if seconds > tick_seconds or not @floor.has_tile(@pucks[other].cell()) { return }

  line = (gap - closing * seconds).with_length(1.0)
  speed = closing.dot(line)
  push = line * (speed * (1.0 + puck_bounce) / 2.0)
  @velocities[index] -= push
  @velocities[other] += push
  place = @pucks[other].position - line * radius
  @bumps.push(Bump { obstacle: :puck(@pucks[other].id), place, speed })
}

// Solves |gap - closing * t| = 2 * radius for the first t.
fn seconds_to_touch(gap: Vector, closing: Vector) -> F64? {
  approach = gap.dot(closing)
  if approach <= 0.0 { return none }
  clearance = gap.dot(gap) - 4.0 * radius * radius
  discriminant = approach * approach - closing.dot(closing) * clearance
  if discriminant <= 0.0 { return none }
  clearance / (approach + discriminant.sqrt())
}

fn Slide.glide(edit self, index: Int) {
  proved require 0 <= index < @pucks.size and @floor.has_tile(@pucks[index].cell())
  claim are_same_pucks(@pucks, old @pucks)
  claim @floor == old @floor and have_same_starts(@routes, old @routes)
  claim if are_apart(old @pucks, @floor) { are_apart(@pucks, @floor) }

  from = @pucks[index].position
  to = @rebound(index, from + @velocities[index] * tick_seconds)
  speed = @velocities[index].length()
  @velocities[index] = @velocities[index].with_length(max(0.0, speed - friction * tick_seconds))

  // In a crowd, a puck waits a tick for the one ahead to move off.
  if @is_blocked(index, to) { return }
  if @tracking == :whole_line and clipped_corner(from, to) is some(corner) {
    @move(index, corner)
    if not @floor.has_tile(cell_under(corner)) { return }
  }

  @move(index, to)
}

// A puck has crossed a tile each time that its center leaves it.
fn Slide.move(edit self, index: Int, to: Vector) {
  proved require 0 <= index < @pucks.size and @floor.has_tile(@pucks[index].cell())

  claim @floor == old @floor and have_same_starts(@routes, old @routes)
  claim @pucks.size == old @pucks.size
  claim every i in 0..@pucks.size {
    identical(
      @pucks[i],
      if i == index { Puck { ..(old @pucks)[i], position: to } } else { (old @pucks)[i] },
    )
  }

  // A place beyond the wall would pass for the nearest cell.
  if not is_inside_wall(to) { panic("a puck went through the wall") }
  (left, entered) = (@pucks[index].cell(), cell_under(to))
  @pucks[index].position = to
  if entered == left { return }

  // Even at full power, a tick takes a puck less than a tenth of a tile.
  if not are_touching(left, entered) { panic("a puck jumped over a cell") }
  @crossings.push(left)
  @routes = proof_only(
    @routes[..index] + [Route { cells: @routes[index].cells + [entered] }] + @routes[index + 1..]
  )

  if not @floor.has_tile(entered) { @velocities[index] = Vector {} }
}

fn is_inside_wall(place: Vector) -> Bool {
  0.0 <= place.x < F64(side) and 0.0 <= place.y < F64(side)
}

// A short step into both another column and another row passes through a third cell on the way.
// This is the middle of its way through that one.
fn clipped_corner(from: Vector, to: Vector) -> Vector? {
  to_column = try share_before_edge(from.x, to.x)
  to_row = try share_before_edge(from.y, to.y)
  step = to - from
  if (to_column - to_row).abs() * step.length() < hairsbreadth { return none }
  from + step * ((to_column + to_row) / 2.0)
}

// How much of a short step has gone by when it passes a whole number, if it does.
fn share_before_edge(from: F64, to: F64) -> F64? {
  if from.floor() == to.floor() { return none }
  (max(from, to).floor() - from) / (to - from)
}

// Where a puck that's bound for `target` gets to, once the wall has turned it back.
fn Slide.rebound(edit self, index: Int, target: Vector) -> Vector {
  proved require 0 <= index < @pucks.size and @floor.has_tile(@pucks[index].cell())
  claim identical(self, Slide { ..old self, velocities: @velocities, bumps: @bumps })

  place = Vector { x: mirrored(target.x), y: mirrored(target.y) }
  if place == target { return target }

  edit velocity = @velocities[index]
  if place.x != target.x { velocity.x = -velocity.x }
  if place.y != target.y { velocity.y = -velocity.y }
  velocity *= wall_bounce
  is_in_corner = place.x != target.x and place.y != target.y
  if is_in_corner and @tracking == :whole_line { velocity *= wall_bounce }
  @bumps.push(Bump { obstacle: :wall, place, speed: velocity.length() })
  place
}

fn mirrored(coordinate: F64) -> F64 {
  nearest = coordinate.clamp(radius, F64(side) - radius)
  nearest + (nearest - coordinate)
}

fn Slide.is_blocked(self, index: Int, place: Vector) -> Bool {
  @pucks.any(other => {
    gap = other.position - place
    other.id != @pucks[index].id
      and gap.dot(gap) < 4.0 * radius * radius
      and @floor.has_tile(other.cell())
  })
}
