test "a game opens with four pucks each, one small hole, and the weakest tiles on its rim" (
  arena: Arena,
  first: Team,
) {
  game = arena.opening(first)
  floor = game.floor
  expect game.count(:red) == 4 and game.count(:gold) == 4 and game.turn == first
  expect floor.tile_count() == cell_count - 1
  for cell in 0..cell_count {
    strength = floor.tiles[cell] else continue
    expect if floor.is_on_rim(cell) { strength == 2 } else { strength >= 2 }
  }
}

test "neither end of a floor is better than the other" (arena: Arena) {
  tiles = arena.opening(:red).floor.tiles
  expect tiles == tiles.reversed()
}
