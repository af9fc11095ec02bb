import ./grid

fn mask_of(cells: [Cell]) -> Mask { List.filled_by(cell_count, cell => cells.has(cell)) }

test "a flood counts its steps round a corner, from the nearest source" {
  steps = flood(mask_of([0, 25]), mask_of([1, 2, 13, 24]))
  expect [0, 1, 2, 13, 24, 25].map(cell => steps[cell] else -1) == [0, 1, 2, 2, 1, 0]
  expect steps.count(step => step is not none) == 6
}

test "a flood doesn't pass a corner, or wrap from one row to the next" {
  steps = flood(mask_of([10]), mask_of([11, 20]))
  expect steps[11] is none and steps[20] is none
}
