import ./puck { center_of }
import ./vector { Vector }

test "a game opens with four pucks each, and one small hole" (arena: Arena, first: Team) {
  game = arena.opening(first)
  expect game.count(:red) == 4 and game.count(:gold) == 4 and game.turn == first
  expect game.floor.tile_count() == cell_count - 1
}

test "one crossing brings down any tile on the rim, so no tile goes sooner" (arena: Arena) {
  floor = arena.opening(:red).floor
  for cell in 0..cell_count {
    if floor.is_on_rim(cell) { expect not floor.worn([cell]).collapsed().has_tile(cell) }
  }
}

test "on the plain floors, every other tile outlasts the rim" {
  floor = each(Arena.well, Arena.flagstones).opening(:red).floor
  for cell in 0..cell_count {
    if floor.has_tile(cell) and not floor.is_on_rim(cell) {
      expect floor.worn([cell]).collapsed().has_tile(cell)
    }
  }
}

test "neither end of a floor is better than the other" (arena: Arena) {
  tiles = arena.opening(:red).floor.tiles
  expect tiles == tiles.reversed()
}

test "every puck starts in the middle of a tile of its own, across from a rival's" {
  pucks = each(Arena.all).opening(each(Team.all)).pucks
  expect Set.of(pucks.map(puck => puck.cell())).size == 8
  for i in 0..4 {
    expect pucks[i].position == center_of(pucks[i].cell())
    expect pucks[i].position + pucks[i + 4].position == Vector { x: 11.0, y: 11.0 }
  }
}
