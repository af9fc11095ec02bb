// A flood fill, which finds both how far a crack runs and which tiles the wall holds up.
import ./grid { Cell, cell_count, neighbors, share_edge }

part proofs/flood

// A yes or a no for each cell.
pub type Mask = List<Bool> where it.size == cell_count

// For each cell, how many steps the flood took to get there, or none if it never did.
pub type Steps = List<Int?> where it.size == cell_count

// A trail of cells, which may be of any length.
pub spec data Trail { cells: List<Cell> }

// Whether the trail begins on a source, and goes from edge to edge through open cells to `end`.
pub spec fn Trail.leads_to(self, end: Cell, sources: Mask, open: Mask) -> Bool {
  @cells.size > 0
    and sources[@cells[0]]
    and @cells[@cells.size - 1] == end
    and every i in 1..@cells.size { open[@cells[i]] and share_edge(@cells[i - 1], @cells[i]) }
}

pub spec fn has_path(cell: Cell, sources: Mask, open: Mask) -> Bool {
  any trail: Trail { trail.leads_to(cell, sources, open) }
}

pub fn flood(sources: Mask, open: Mask) -> Steps {
  claim every cell: Cell { (result[cell] is not none) == has_path(cell, sources, open) }

  var steps: Steps = List.filled(cell_count, none)
  var queue = List<Cell>()
  for source in 0..cell_count {
    if sources[source] {
      steps[source] = 0
      queue.push(source)
    }
  }

  proof sources_have_paths(sources, open)
  var done = 0
  while done < queue.size {
    // All that's been reached has a path.
    invariant is_under_way(steps, queue, done, sources, open)

    cell = queue[done]
    distance = steps[cell] else panic("a cell was queued before it was reached")
    around = neighbors(cell)
    for i, next in around {
      invariant is_under_way(steps, queue, done, sources, open)
      invariant every j in 0..i { not open[around[j]] or steps[around[j]] is not none }

      if open[next] and steps[next] is none {
        proof path_goes_on(cell, next, sources, open)
        steps[next] = distance + 1
        queue.push(next)
      }
    }

    done += 1
  }

  // And all that has a path has been reached.
  proof no_path_escapes(steps, sources, open)
  steps
}
