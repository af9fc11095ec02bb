// What the board shows at one moment, whether the game is at rest or a shot is playing out.
import ./rules/floor { Floor, Strength }
import ./rules/game { Game }
import ./rules/grid { Cell }
import ./rules/puck { Puck }
import ./rules/slide { Bump, Slide }
import ./rules/vector { Vector }

pub data LooseTile { key cell: Cell, strength: Strength }
pub data Streak { key id: Int, puck: Puck, velocity: Vector }

pub data Scene {
  floor: Floor,
  pucks: List<Puck>,
  streaks: List<Streak> = [],
  crossings: List<Cell> = [],
  bumps: List<Bump> = [],
  crumbled: List<LooseTile> = [],
  island: List<LooseTile> = [],
  castaways: List<Puck> = [],
  is_pass: Bool = false,
  is_tremor: Bool = false,
}

pub fn Scene.at_rest(game: Game) -> Scene { Scene { floor: game.floor, pucks: game.pucks } }

pub fn Scene.during(slide: Slide) -> Scene {
  var streaks = List<Streak>()
  for i, puck in slide.pucks {
    velocity = slide.velocities[i]
    if not velocity.is_zero() { streaks.push(Streak { id: puck.id, puck, velocity }) }
  }

  Scene {
    floor: slide.worn_floor(),
    pucks: slide.pucks,
    streaks,
    crossings: slide.crossings,
    bumps: slide.bumps,
  }
}

// Each puck that's moving has a streak.
pub fn Scene.have_pucks_stopped(self) -> Bool { @streaks.is_empty() }

pub fn Scene.crumble(edit self, cells: [Cell]) {
  for cell in cells { @crumbled.push(loosen(edit @floor, cell)) }
}

// The pucks that stand on an island ride down with it.
pub fn Scene.drop_island(edit self, cells: [Cell]) {
  for cell in cells { @island.push(loosen(edit @floor, cell)) }
  @castaways = @pucks.filter(puck => cells.has(puck.cell()))
  @pucks.retain(puck => not cells.has(puck.cell()))
}

// The shot's own island has gone by now, and the tremor's has to start its fall afresh.
pub fn Scene.shake(edit self) {
  @is_tremor = true
  @island.clear()
}

// How many pucks have gone over an edge, or had their tile crumble under them.
pub fn Scene.sunk_count(self) -> Int { @pucks.count(puck => not @floor.has_tile(puck.cell())) }

fn loosen(edit floor: Floor, cell: Cell) -> LooseTile {
  LooseTile { cell, strength: floor.tiles[cell].take() else panic("a tile fell twice") }
}
