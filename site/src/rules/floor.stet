// The floor: how it wears, and what falls when it collapses.
import ./flood { Mask, flood, has_path, path_goes_on, path_survives, sources_have_paths }
import ./grid { Cell, cell_at, cell_count, neighbors, share_edge, touches_wall }

part proofs/floor

pub type Strength = Int where 0 <= it <= 9

// Each cell has a tile of some strength, or none if it's part of a hole.
pub type Tiles = List<Strength?> where it.size == cell_count

pub data Floor { tiles: Tiles }

// A tile this weak crumbles as soon as a hole touches it. Anywhere else it lasts until it's at 0.
pub const brittle = 1

// Reads a picture from the source, which has a digit for each tile and a dot for each gap.
pub fn Floor.drawn(picture: Str) -> Floor {
  var tiles = List<Strength?>()
  for mark in picture.words() {
    tiles.push(if mark == "." { none } else { Strength(mark.to_int() else panic("not a tile")) })
  }

  Floor { tiles }
}

// A floor of fives, with these rows drawn over its top left corner.
pub fn patched(rows: [Str]) -> Floor {
  var floor = Floor { tiles: List.filled(cell_count, some(Strength(5))) }
  for row, line in rows {
    for column, mark in line.bytes {
      floor.tiles[cell_at(column, row)] = mark.to_digit(10).map(digit => Strength(digit))
    }
  }

  floor
}

pub fn Floor.has_tile(self, cell: Cell) -> Bool { @tiles[cell] is not none }

pub fn Floor.tile_count(self) -> Int { @tiles.count(tile => tile is not none) }

// The floor once pucks have crossed these cells. Nothing falls yet.
pub fn Floor.worn(self, crossings: [Cell]) -> Floor {
  claim every cell: Cell {
    match @tiles[cell] {
      some(strength) => result.tiles[cell] == max(0, strength - crossings.count(it => it == cell))
      none => result.tiles[cell] is none
    }
  }

  claim result.tile_count() == @tile_count()

  var tiles = copy @tiles
  for cell in crossings {
    if tiles[cell] is some(strength) { tiles[cell] = max(0, strength - 1) }
  }

  Floor { tiles }
}

pub fn Floor.is_on_rim(self, cell: Cell) -> Bool {
  claim result == any other: Cell { share_edge(cell, other) and not @has_tile(other) }

  neighbors(cell).any(other => not @has_tile(other))
}

// The floor once a tremor has broken these tiles, however strong. They then fall as any 0 does.
pub fn Floor.shaken(self, marked: [Cell]) -> Floor {
  claim every cell: Cell {
    result.tiles[cell] == if marked.has(cell) and @has_tile(cell) { 0 } else { @tiles[cell] }
  }

  claim result.tile_count() == @tile_count()

  var tiles = copy @tiles
  for cell in marked {
    if tiles[cell] is not none { tiles[cell] = 0 }
  }

  Floor { tiles }
}

// The collapse and its claims both use these four masks, so each has a claim of its own.
fn Floor.broken(self) -> Mask {
  claim every cell: Cell {
    result[cell] == not (@tiles[cell] is some(strength) and strength > 0)
  }

  @tiles.map(tile => tile is none or tile == 0)
}

fn Floor.brittle(self) -> Mask {
  claim every cell: Cell { result[cell] == (@tiles[cell] == 1) }

  @tiles.map(tile => tile == brittle)
}

fn Floor.standing(self) -> Mask {
  claim every cell: Cell { result[cell] == @has_tile(cell) }

  @tiles.map(tile => tile is not none)
}

fn Floor.anchors(self) -> Mask {
  claim every cell: Cell {
    result[cell] == (@tiles[cell] is not none and neighbors(cell).size < 4)
  }

  List.filled_by(cell_count, cell => touches_wall(cell) and @has_tile(cell))
}

// A crack starts at each hole and each tile of no strength, and runs on through brittle tiles.
pub spec fn Floor.cracks_at(self, cell: Cell) -> Bool { has_path(cell, @broken(), @brittle()) }

// Whether tiles lead from edge to edge all the way from the outer wall to this one.
pub spec fn Floor.holds_up(self, cell: Cell) -> Bool { has_path(cell, @anchors(), @standing()) }

// No tile is left at 0, and no brittle tile is left on a rim.
pub spec fn Floor.has_stopped_crumbling(self) -> Bool {
  every cell: Cell {
    @tiles[cell] != 0 and not (@tiles[cell] == brittle and @is_on_rim(cell))
  }
}

// Nothing on a settled floor is waiting to fall.
pub spec fn Floor.is_settled(self) -> Bool {
  @has_stopped_crumbling() and every cell: Cell { not @has_tile(cell) or @holds_up(cell) }
}

pub fn Floor.crumbled(self) -> Floor {
  claim every cell: Cell {
    result.tiles[cell] == if @cracks_at(cell) { none } else { @tiles[cell] }
  }

  cracks = flood(@broken(), @brittle())
  @keeping(cracks.map(steps => steps is none))
}

pub fn Floor.without_islands(self) -> Floor {
  claim every cell: Cell {
    result.tiles[cell] == if @holds_up(cell) { @tiles[cell] } else { none }
  }

  support = flood(@anchors(), @standing())
  @keeping(support.map(steps => steps is not none))
}

fn Floor.keeping(self, kept: Mask) -> Floor {
  Floor { tiles: List.filled_by(cell_count, cell => if kept[cell] { @tiles[cell] } else { none }) }
}

// The floor once the worn tiles have crumbled, and the islands which that leaves have dropped.
pub fn Floor.collapsed(self) -> Floor {
  claim result.is_settled()
  claim every cell: Cell {
    result.tiles[cell] == if @crumbled().holds_up(cell) { @crumbled().tiles[cell] } else { none }
  }

  // A sound tile that's set in the wall is safe, whatever happens around it.
  claim every cell: Cell {
    if touches_wall(cell) and @tiles[cell] is some(strength) and strength > brittle {
      result.has_tile(cell)
    }
  }

  cracked = @crumbled()
  proof crumbling_stops(self, cracked)
  proof sources_have_paths(cracked.anchors(), cracked.standing())
  left = cracked.without_islands()
  proof dropping_islands_settles(cracked, left)
  left
}

// A tile crumbles when the crack has run some steps to reach it, or else drops with an island.
pub type Cause = crumbled(steps: Int) | cut_off
pub data Fall { key cell: Cell, cause: Cause }

// The tiles that `collapsed` takes away, and why.
pub fn Floor.falls(self) -> List<Fall> {
  claim every cell: Cell {
    result.any(fall => fall.cell == cell) == (@has_tile(cell) and not @collapsed().has_tile(cell))
  }

  claim every fall in result { (fall.cause != :cut_off) == @cracks_at(fall.cell) }
  claim result.size == @tile_count() - @collapsed().tile_count()

  cracks = flood(@broken(), @brittle())
  left = @collapsed()
  var falls = List<Fall>()
  for cell in 0..cell_count {
    invariant every other: Cell {
      falls.any(fall => fall.cell == other)
        == (other < cell and @has_tile(other) and not left.has_tile(other))
    }

    invariant falls.size
      == @tiles[..cell].count(tile => tile is not none)
        - left.tiles[..cell].count(tile => tile is not none)

    if @has_tile(cell) and not left.has_tile(cell) {
      falls.push(Fall {
        cell,
        cause: if cracks[cell] is some(steps) { :crumbled(steps) } else { :cut_off },
      })
    }
  }

  falls
}
