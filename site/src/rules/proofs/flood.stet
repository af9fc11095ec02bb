// The lemmas which show that a flood reaches just the cells that have a path, and how paths
// behave.
part of flood

spec fn has_spread_from(cell: Cell, steps: Steps, open: Mask) -> Bool {
  every next: Cell {
    if share_edge(cell, next) and open[next] { steps[next] is not none }
  }
}

// The queue has the cells that were reached, and the flood has spread from the first `done` of
// them.
spec fn is_under_way(steps: Steps, queue: [Cell], done: Int, sources: Mask, open: Mask) -> Bool {
  (every cell: Cell { (steps[cell] is not none) == queue.has(cell) })
    and (every cell: Cell { not sources[cell] or steps[cell] is not none })
    and (every cell: Cell { steps[cell] is none or has_path(cell, sources, open) })
    and (every i in 0..min(done, queue.size) { has_spread_from(queue[i], steps, open) })
}

proof fn path_found(trail: Trail, end: Cell, sources: Mask, open: Mask) {
  require trail.leads_to(end, sources, open)
  claim has_path(end, sources, open)
}

pub proof fn sources_have_paths(sources: Mask, open: Mask) {
  claim every cell: Cell {
    if sources[cell] { has_path(cell, sources, open) }
  } by {
    path_found(Trail { cells: [cell] }, cell, sources, open)
  }
}

pub proof fn path_goes_on(cell: Cell, next: Cell, sources: Mask, open: Mask) {
  require has_path(cell, sources, open) and share_edge(cell, next) and open[next]
  claim has_path(next, sources, open)

  prove every trail: Trail {
    if trail.leads_to(cell, sources, open) { has_path(next, sources, open) }
  } by {
    path_found(Trail { cells: trail.cells + [next] }, next, sources, open)
  }
}

// Once a flood has nowhere left to spread, every path lies inside it.
proof fn no_path_escapes(steps: Steps, sources: Mask, open: Mask) {
  require every cell: Cell { not sources[cell] or steps[cell] is not none }
  require every cell: Cell { steps[cell] is none or has_spread_from(cell, steps, open) }
  claim every cell: Cell { steps[cell] is not none or not has_path(cell, sources, open) }
}

// Closing cells that no path reaches leaves every path as it was.
pub proof fn path_survives(
  end: Cell,
  sources: Mask,
  open: Mask,
  kept_sources: Mask,
  kept_open: Mask,
) {
  require has_path(end, sources, open)
  require every cell: Cell {
    if has_path(cell, sources, open) {
      kept_sources[cell] == sources[cell] and kept_open[cell] == open[cell]
    }
  }

  claim has_path(end, kept_sources, kept_open)

  prove every trail: Trail {
    if trail.leads_to(end, sources, open) { has_path(end, kept_sources, kept_open) }
  } by {
    prove every i in 0..trail.cells.size { has_path(trail.cells[i], sources, open) } by {
      path_found(Trail { cells: trail.cells[..i + 1] }, trail.cells[i], sources, open)
    }
  }
}
