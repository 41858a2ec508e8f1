// Says what it is for a passage to connect two cells, and finds the cells that one does.
import ./maze { Cell, Maze, Sowing }

part passage_lemmas

// Unlike an Int, this has no limit.
pub spec data Steps { count: Int }

// Whether someone could walk from one cell to the other in at most this many steps.
pub spec fn is_within(maze: Maze, from: Cell, to: Cell, steps: Int) -> Bool {
  decreases max(steps, 0)

  if from == to { return true }
  steps > 0 and any last: Cell {
    maze.joins(last, to) and is_within(maze, from, last, steps - 1)
  }
}

pub spec fn connects(maze: Maze, from: Cell, to: Cell) -> Bool {
  any steps: Steps { is_within(maze, from, to, steps.count) }
}

pub spec fn reaches_edge(maze: Maze, from: Cell) -> Bool {
  any edge: Cell { connects(maze, from, edge) and not maze.is_planted(edge) }
}

// Returns every cell that a passage connects to the start, each with the cell that's one step back.
pub fn explore(maze: Maze, start: Cell) -> Map<Cell, Cell> {
  claim every cell: Cell { result.has(cell) == connects(maze, start, cell) }

  var found = Map<Cell, Cell>(), done = 0
  found[start] = start
  while done < found.size {
    invariant every cell, _ in found { connects(maze, start, cell) }
    invariant every i in 0..done { is_explored(maze, found, found.key_at(i)) }

    here = copy found.key_at(done)
    proof one_step_further(maze, start, here)
    add_neighbors(maze, edit found, here)
    done += 1
  }

  proof nothing_is_missed(maze, found, start)
  found
}

fn add_neighbors(maze: Maze, edit found: Map<Cell, Cell>, cell: Cell) {
  claim every other: Cell {
    found.has(other) == ((old found).has(other) or maze.joins(cell, other))
  }

  claim found.size >= old found.size
  claim every i in 0..old found.size { found.key_at(i) == (old found).key_at(i) }

  for next in cell.neighbors() {
    if maze.joins(cell, next) and not found.has(next) { found[next] = cell }
  }
}

spec fn is_explored(maze: Maze, found: Map<Cell, Cell>, cell: Cell) -> Bool {
  every next: Cell {
    if maze.joins(cell, next) { found.has(next) }
  }
}

pub fn is_sealed_in(maze: Maze, cell: Cell) -> Bool {
  claim result == not reaches_edge(maze, cell)

  explore(maze, cell).all((other, _) => maze.is_planted(other))
}

// Returns the cells to step on, along the shortest way from one cell to another.
pub fn way_between(maze: Maze, from: Cell, to: Cell) -> List<Cell>? {
  steps_back = explore(maze, to)
  var way = List<Cell>(), here = from
  while here != to {
    here = try steps_back.get(here)
    way.push(here)
  }

  way
}

pub proof fn a_step_changes_nothing(maze: Maze, from: Cell, to: Cell) {
  require maze.joins(from, to)
  claim every cell: Cell { connects(maze, from, cell) == connects(maze, to, cell) }
  claim reaches_edge(maze, from) == reaches_edge(maze, to)

  one_step_earlier(maze, from, to)

  // A step can be taken back, so the same argument works in the other direction.
  one_step_earlier(maze, to, from)
}

// Two cells that a passage connects can reach just the same places.
pub proof fn connected_cells_are_alike(maze: Maze) {
  claim every cell: Cell { connects(maze, cell, cell) }

  claim every a: Cell {
    every b: Cell {
      if connects(maze, a, b) { have_same_reach(maze, a, b) }
    }
  }

  prove every a: Cell {
    every b: Cell {
      every steps: Steps {
        if is_within(maze, a, b, steps.count) { have_same_reach(maze, a, b) }
      }
    }
  } by {
    a_walk_changes_nothing(maze, a, b, steps.count)
  }
}

pub spec fn have_same_reach(maze: Maze, a: Cell, b: Cell) -> Bool {
  every cell: Cell { connects(maze, a, cell) == connects(maze, b, cell) }
}

// A sowing closes no passage and lets nobody out, and only corn can seal a cell in.
pub proof fn what_a_sowing_changes(earlier: Maze, later: Maze, sowing: Sowing) {
  require later.grew_from(earlier) and later.sown == earlier.sown + [sowing]
  claim keeps_passages(earlier, later)
  claim every cell: Cell {
    if reaches_edge(later, cell) { reaches_edge(earlier, cell) }
  } by {
    if not reaches_edge(earlier, cell) { sealed_in_for_good(earlier, later, cell) }
  }

  claim every cell: Cell {
    if sowing != :corn and reaches_edge(earlier, cell) { reaches_edge(later, cell) }
  } by {
    only_corn_seals(earlier, later, sowing, cell)
  }
}

pub spec fn keeps_passages(earlier: Maze, later: Maze) -> Bool {
  every a: Cell {
    every b: Cell {
      if earlier.joins(a, b) { later.joins(a, b) }
    }
  }
}
