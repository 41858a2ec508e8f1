// The inductions that the claims in passages.stet rest on.
part of passages

proof fn connects_within(maze: Maze, from: Cell, to: Cell, steps: Steps) {
  require is_within(maze, from, to, steps.count)
  claim connects(maze, from, to)
}

proof fn one_step_further(maze: Maze, from: Cell, last: Cell) {
  require connects(maze, from, last)
  claim every to: Cell {
    if maze.joins(last, to) { connects(maze, from, to) }
  }

  prove every to: Cell {
    every steps: Steps {
      if maze.joins(last, to) and is_within(maze, from, last, steps.count) {
        connects(maze, from, to)
      }
    }
  } by {
    connects_within(maze, from, to, Steps { count: max(steps.count, 0) + 1 })
  }
}

proof fn one_step_earlier(maze: Maze, first: Cell, second: Cell) {
  require maze.joins(first, second)
  claim every to: Cell {
    if connects(maze, second, to) { connects(maze, first, to) }
  }

  prove every to: Cell {
    every steps: Steps {
      if is_within(maze, second, to, steps.count) { connects(maze, first, to) }
    }
  } by {
    starts_earlier(maze, first, second, to, steps.count)
  }
}

proof fn starts_earlier(maze: Maze, first: Cell, second: Cell, to: Cell, steps: Int) {
  require maze.joins(first, second) and is_within(maze, second, to, steps)
  claim connects(maze, first, to)
  decreases max(steps, 0)

  one_step_further(maze, first, first)
  prove every last: Cell {
    if steps > 0 and maze.joins(last, to) and is_within(maze, second, last, steps - 1) {
      connects(maze, first, to)
    }
  } by {
    starts_earlier(maze, first, second, last, steps - 1)
    one_step_further(maze, first, last)
  }
}

proof fn a_walk_changes_nothing(maze: Maze, from: Cell, to: Cell, steps: Int) {
  require is_within(maze, from, to, steps)
  claim have_same_reach(maze, from, to)
  decreases max(steps, 0)

  prove every last: Cell {
    if steps > 0 and maze.joins(last, to) and is_within(maze, from, last, steps - 1) {
      have_same_reach(maze, from, to)
    }
  } by {
    a_walk_changes_nothing(maze, from, last, steps - 1)
    a_step_changes_nothing(maze, last, to)
  }
}

proof fn nothing_is_missed(maze: Maze, found: Map<Cell, Cell>, start: Cell) {
  require found.has(start) and every cell, _ in found { is_explored(maze, found, cell) }
  claim every to: Cell {
    if connects(maze, start, to) { found.has(to) }
  }

  prove every to: Cell {
    every steps: Steps {
      if is_within(maze, start, to, steps.count) { found.has(to) }
    }
  } by {
    is_found(maze, found, start, to, steps.count)
  }
}

proof fn is_found(maze: Maze, found: Map<Cell, Cell>, start: Cell, to: Cell, steps: Int) {
  require found.has(start) and every cell, _ in found { is_explored(maze, found, cell) }
  require is_within(maze, start, to, steps)
  claim found.has(to)
  decreases max(steps, 0)

  prove every last: Cell {
    if steps > 0 and is_within(maze, start, last, steps - 1) { found.has(last) }
  } by {
    is_found(maze, found, start, last, steps - 1)
  }
}

proof fn no_new_way_out(earlier: Maze, later: Maze, from: Cell, to: Cell, steps: Int) {
  require later.grew_from(earlier) and not reaches_edge(earlier, from)
  require is_within(later, from, to, steps)
  claim connects(earlier, from, to)
  decreases max(steps, 0)

  prove every last: Cell {
    if steps > 0 and later.joins(last, to) and is_within(later, from, last, steps - 1) {
      connects(earlier, from, to)
    }
  } by {
    no_new_way_out(earlier, later, from, last, steps - 1)
    one_step_further(earlier, from, last)
  }
}

// Nobody is given up for lost too soon, since no later sowing could have let them out.
proof fn sealed_in_for_good(earlier: Maze, later: Maze, cell: Cell) {
  require later.grew_from(earlier) and not reaches_edge(earlier, cell)
  claim not reaches_edge(later, cell)

  prove every to: Cell {
    every steps: Steps {
      if is_within(later, cell, to, steps.count) { connects(earlier, cell, to) }
    }
  } by {
    no_new_way_out(earlier, later, cell, to, steps.count)
  }
}

proof fn is_still_within(earlier: Maze, later: Maze, from: Cell, to: Cell, steps: Int) {
  require keeps_passages(earlier, later) and is_within(earlier, from, to, steps)
  claim is_within(later, from, to, steps)
  decreases max(steps, 0)

  prove every last: Cell {
    if steps > 0 and is_within(earlier, from, last, steps - 1) {
      is_within(later, from, last, steps - 1)
    }
  } by {
    is_still_within(earlier, later, from, last, steps - 1)
  }
}

// If a cell's last side is left open, the cell beyond that side is still unplanted.
proof fn the_edge_moves_on(earlier: Maze, later: Maze, sowing: Sowing, edge: Cell) {
  require later.grew_from(earlier) and later.sown == earlier.sown + [sowing] and sowing != :corn
  require not earlier.is_planted(edge) and later.is_planted(edge)
  claim any next: Cell { later.joins(edge, next) and not later.is_planted(next) }

  [ahead, left, right, _] = edge.neighbors()
  prove (later.joins(edge, ahead) and not later.is_planted(ahead))
    or (later.joins(edge, left) and not later.is_planted(left))
    or (later.joins(edge, right) and not later.is_planted(right))
}

proof fn only_corn_seals(earlier: Maze, later: Maze, sowing: Sowing, cell: Cell) {
  require later.grew_from(earlier) and later.sown == earlier.sown + [sowing] and sowing != :corn
  require reaches_edge(earlier, cell)
  claim reaches_edge(later, cell)

  prove every edge: Cell {
    every steps: Steps {
      if is_within(earlier, cell, edge, steps.count) and not earlier.is_planted(edge) {
        reaches_edge(later, cell)
      }
    }
  } by {
    is_still_within(earlier, later, cell, edge, steps.count)
    one_step_further(later, cell, edge)
    if later.is_planted(edge) { the_edge_moves_on(earlier, later, sowing, edge) }
  }
}
