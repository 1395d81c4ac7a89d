// Proves that a ring with a pocket can't end well.
part of pocket

// The run is the `size` creases after `wall`. The next crease is the far wall.
data Pocket { wall: Size, size: Size, near_limit: Reach, far_limit: Reach }

spec fn stepped(ring: Folded, wall: Int, count: Int) -> Int {
  if wall + count < ring.wedges.size { wall + count } else { wall + count - ring.wedges.size }
}

spec fn steps(ring: Folded, wall: Int, crease: Int) -> Int {
  if crease >= wall { crease - wall } else { crease - wall + ring.wedges.size }
}

spec fn sign(ring: Folded, crease: Int) -> Int {
  if ring.wedges.get(crease) is some(wedge) and wedge.fold == :mountain { 1 } else { -1 }
}

// How many more mountains than valleys there are among the `count` creases after `wall`.
spec fn run_surplus(ring: Folded, wall: Int, count: Int) -> Int {
  if count <= 0 { return 0 }
  run_surplus(ring, wall, count - 1) + sign(ring, stepped(ring, wall, count))
}

spec fn is_gap(ring: Folded, side: Int, limit: Reach, tolerance: Tolerance) -> Bool {
  every crease in 0..ring.wedges.size {
    if is_beyond(ring, crease, side, limit) {
      ring.reaches[crease] > limit + slack(ring, tolerance)
    }
  }
}

// `side` is any crease that lands on the side that's meant.
spec fn is_beyond(ring: Folded, crease: Int, side: Int, limit: Reach) -> Bool {
  0 <= crease < ring.wedges.size and crease % 2 == side % 2 and ring.reaches[crease] > limit
}

spec fn is_wall(ring: Folded, wall: Int, limit: Reach, tolerance: Tolerance) -> Bool {
  is_beyond(ring, wall, wall, limit) and is_gap(ring, wall, limit, tolerance)
}

spec fn Pocket.far_wall(self, ring: Folded) -> Int { stepped(ring, @wall, @size + 1) }

spec fn Pocket.holds(self, ring: Folded, crease: Int) -> Bool {
  0 < steps(ring, @wall, crease) <= @size
}

spec fn Pocket.is_in(self, ring: Folded, tolerance: Tolerance) -> Bool {
  @size < ring.wedges.size
    and is_wall(ring, @wall, @near_limit, tolerance)
    and is_wall(ring, @far_wall(ring), @far_limit, tolerance)
    and not -2 < run_surplus(ring, @wall, @size) < 2
    and every crease in 0..ring.wedges.size {
      if @holds(ring, crease) {
        not is_beyond(ring, crease, @wall, @near_limit)
          and not is_beyond(ring, crease, @far_wall(ring), @far_limit)
      }
    }
}

// The surplus of the run's creases that are up to `count` steps from the near wall.
spec fn Pocket.surplus_to(self, ring: Folded, count: Int) -> Int {
  run_surplus(ring, @wall, min(count, @size))
}

// What's true of every arc that merges.
spec fn Pocket.survives(self, ring: Folded, from: Int, crimps: Int) -> Bool {
  end = ring.end_of(from, crimps)
  (start, stop) = (steps(ring, @wall, from), steps(ring, @wall, end))
  length = 2 * crimps + 1
  whole_run = if stop > start { 0 } else { @surplus_to(ring, @size) }
  leaves_run = @holds(ring, from) and start + length > @size
  enters_run = @holds(ring, end) and stop - length < 1

  // It removes as many of the run's mountains as its valleys,
  @surplus_to(ring, stop - 1) + whole_run == @surplus_to(ring, start)
    // if it leaves the run, it ends at a crease that's as good as the far wall,
    and (not leaves_run or is_beyond(ring, end, @far_wall(ring), @far_limit))
    // and if it enters the run, it starts at one that's as good as the near wall.
    and (not enters_run or is_beyond(ring, from, @wall, @near_limit))
}

proof fn one_more_crease(ring: Folded, pocket: Pocket, crease: Int) {
  spec count = steps(ring, pocket.wall, crease)

  require 0 <= crease < ring.wedges.size, pocket.wall < ring.wedges.size

  claim pocket.surplus_to(ring, count) - pocket.surplus_to(ring, count - 1)
    == if pocket.holds(ring, crease) { sign(ring, crease) } else { 0 }
}

proof fn survives_one_crimp(
  ring: Folded,
  pocket: Pocket,
  from: Int,
  first: Int,
  second: Int,
  third: Int,
  tolerance: Tolerance,
) {
  spec middle = ring.end_of(from, first)
  spec last = ring.end_of(middle, second)
  spec end = ring.end_of(last, third)

  require pocket.is_in(ring, tolerance)
  require first >= 0, second >= 0, third >= 0, ring.is_arc(from, first + second + third + 1)
  require pocket.survives(ring, from, first), pocket.survives(ring, middle, second)
  require pocket.survives(ring, last, third)
  require ring.may_lead(middle, second, third, tolerance)
  require ring.width_of(middle, second) <= ring.width_of(from, first) + tolerance

  claim pocket.survives(ring, from, first + second + third + 1)

  ring.arcs_add_up(from, first, second, third)
  prove last % 2 == from % 2 and middle % 2 == end % 2
  prove ring.reaches[last] <= ring.reaches[from] + slack(ring, tolerance)

  prove if is_beyond(ring, middle, pocket.wall, pocket.near_limit) {
    is_beyond(ring, end, pocket.wall, pocket.near_limit) and not pocket.holds(ring, end)
  }

  one_more_crease(ring, pocket, middle)
  one_more_crease(ring, pocket, last)

  // A crimp that took just one of the run's creases would be taking the last of them.
  prove pocket.holds(ring, middle) == pocket.holds(ring, last)
}

proof fn survives_every_arc(
  ring: Folded,
  pocket: Pocket,
  from: Int,
  crimps: Int,
  tolerance: Tolerance,
) {
  require pocket.is_in(ring, tolerance), ring.merges(from, crimps, tolerance)
  decreases max(crimps, 0)
  claim pocket.survives(ring, from, crimps)

  if crimps == 0 { return }
  prove every first in 0..crimps {
    every second in 0..crimps - first {
      if ring.merge_as_three(from, first, second, crimps - 1 - first - second, tolerance) {
        pocket.survives(ring, from, crimps)
      }
    }
  } by {
    spec middle = ring.end_of(from, first)
    spec third = crimps - 1 - first - second
    survives_every_arc(ring, pocket, from, first, tolerance)
    survives_every_arc(ring, pocket, middle, second, tolerance)
    survives_every_arc(ring, pocket, ring.end_of(middle, second), third, tolerance)
    survives_one_crimp(ring, pocket, from, first, second, third, tolerance)
  }
}

// The last two creases would both have to be in the run, and then one arc would leave it and
// return.
proof fn pockets_are_fatal(ring: Folded, pocket: Pocket, tolerance: Tolerance) {
  require pocket.is_in(ring, tolerance)
  claim not ring.can_end_well(tolerance)

  prove every crimps in 0..ring.wedges.size / 2 {
    every from in 0..ring.wedges.size {
      if ring.ends_well(from, crimps, tolerance) { false }
    }
  } by {
    spec end = ring.end_of(from, crimps)
    spec others = ring.wedges.size / 2 - 1 - crimps
    survives_every_arc(ring, pocket, from, crimps, tolerance)
    survives_every_arc(ring, pocket, end, others, tolerance)

    // Nothing else is left to account for the run's surplus.
    prove pocket.holds(ring, from) and pocket.holds(ring, end)
  }
}
