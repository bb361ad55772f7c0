// The shortest ways to one goal from everywhere that can reach it.
import ./ground { Heading, Spot, height, width }

// The steps that a search may take.
pub type Moves = straight | all_eight

pub fn Moves.allows(self, heading: Heading) -> Bool {
  self == :all_eight or not heading.is_diagonal()
}

// With the straight steps first, few spots have to be queued twice.
const search_order: [Heading; 8] = [
  :north,
  :east,
  :south,
  :west,
  :north_east,
  :south_east,
  :south_west,
  :north_west,
]

// The length of a walk for each spot, by x and then y, in tenths of a straight step.
type Lengths = [[Size?; height]; width]

// `lengths` is none where the goal can't be reached.
pub type Routes { pub readonly goal: Spot, pub readonly moves: Moves, lengths: Lengths }
  claim every spot: Spot { leads_to_goal(@lengths, @moves, @goal, spot) }

spec fn is_measured(lengths: Lengths, spot: Spot) -> Bool { lengths[spot.x][spot.y] is not none }

// This step and the walk from where it leads are together no longer than the walk from here.
spec fn is_on_the_way(lengths: Lengths, spot: Spot, heading: Heading) -> Bool {
  spot.neighbor(heading) is some(next)
    and lengths[spot.x][spot.y] is some(before)
    and lengths[next.x][next.y] is some(after)
    and heading.length() + after <= before
}

// A spot that has a length is the goal, or has a step that's on the way there.
spec fn leads_to_goal(lengths: Lengths, moves: Moves, goal: Spot, spot: Spot) -> Bool {
  not is_measured(lengths, spot) or spot == goal or any heading: Heading {
    moves.allows(heading) and is_on_the_way(lengths, spot, heading)
  }
}

// The spot that way has a walk, which is no longer than one through `from`.
spec fn is_settled(lengths: Lengths, from: Spot, heading: Heading, next: Spot) -> Bool {
  if lengths[from.x][from.y] is some(near) {
    lengths[next.x][next.y] is some(far) and far <= near + heading.length()
  } else {
    true
  }
}

// Searches outward from the goal, over the spots that are clear. A spot is queued again whenever a
// shorter walk to it turns up.
pub fn Routes.to(goal: Spot, moves: Moves, is_clear: fn(Spot) -> Bool) -> Routes {
  claim result.goal == goal and result.moves == moves and result.length_from(goal) == 0

  // The search enters only clear spots, and misses no step onto one, and no short cut.
  claim every spot: Spot {
    if result.has(spot) { spot == goal or is_clear(spot) }
  }

  claim every spot: Spot, heading: Heading {
    if result.length_from(spot) is some(near)
        and moves.allows(heading)
        and spot.neighbor(heading) is some(next)
        and is_clear(next) {
      result.length_from(next) is some(far) and far <= near + heading.length()
    }
  }

  var lengths: Lengths = [[none; height]; width]
  lengths[goal.x][goal.y] = 0
  var queue = Deque<Spot>()
  queue.push_back(goal)

  while queue.pop_front() is some(from) {
    invariant every spot: Spot { leads_to_goal(lengths, moves, goal, spot) }
    invariant every spot: Spot {
      if is_measured(lengths, spot) { spot == goal or is_clear(spot) }
    }

    invariant every spot: Spot, way: Heading {
      if moves.allows(way) and spot.neighbor(way) is some(beside) and is_clear(beside) {
        is_settled(lengths, spot, way, beside) or queue.items().has(spot)
      }
    }

    length = lengths[from.x][from.y] else panic("a spot is measured before it's queued")
    for tried, heading in search_order {
      invariant lengths[goal.x][goal.y] == 0 and lengths[from.x][from.y] == length
      invariant every spot: Spot { leads_to_goal(lengths, moves, goal, spot) }

      invariant every spot: Spot, way: Heading {
        if moves.allows(way) and spot.neighbor(way) is some(beside) and is_clear(beside) {
          is_settled(lengths, spot, way, beside)
            or queue.items().has(spot)
            or (spot == from and any at in tried..8 { search_order[at] == way })
        }
      }

      if not moves.allows(heading) { continue }
      next = from.neighbor(heading) else continue
      through = length + heading.length()
      if lengths[next.x][next.y] is some(known) and known <= through { continue }
      if is_clear(next) {
        lengths[next.x][next.y] = through
        queue.push_back(next)
      }
    }
  }

  Routes { goal, moves, lengths }
}

pub fn Routes.length_from(self, spot: Spot) -> Size? { @lengths[spot.x][spot.y] }

pub fn Routes.has(self, spot: Spot) -> Bool { @length_from(spot) is not none }

// The first step of a shortest walk to the goal, by the routes' own moves.
pub spec fn Routes.next_step(self, spot: Spot) -> Heading {
  claim if @length_from(spot) is some(before) and spot != @goal {
    @moves.allows(result)
      and spot.neighbor(result) is some(next)
      and @length_from(next) is some(after)
      and result.length() + after <= before
  }

  Heading.all.first_where(way => @moves.allows(way) and is_on_the_way(@lengths, spot, way))
    else :north
}

// Returns the heading that gains the most without making the walk longer, or none at the goal or
// where there's no way to it. That may be a diagonal even if the search took only straight steps.
pub fn Routes.heading_from(self, spot: Spot) -> Heading? {
  claim (result is not none) == (@has(spot) and spot != @goal)
  claim if result is some(heading) {
    spot.neighbor(heading) is some(next)
      and @length_from(next) is some(after)
      and @length_from(spot) is some(before)
      and heading.length() + after <= before
  }

  if spot == @goal { return none }
  length = try @length_from(spot)
  var least = length, best: Heading? = none
  for heading in Heading.all {
    if spot.neighbor(heading) is some(next)
        and @length_from(next) is some(left)
        and left < least
        and heading.length() + left <= length {
      (least, best) = (left, heading)
    }
  }

  best
}
