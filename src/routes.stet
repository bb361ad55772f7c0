// The ways to one goal from everywhere that can reach it.
import ./ground { Heading, Spot, height, width }

const straight_headings = [Heading.north, Heading.east, Heading.south, Heading.west]

// A number of straight steps for each spot, by x and then y.
type StepCounts = [[Size?; height]; width]

// `steps` is none where the goal can't be reached.
pub type Routes { pub readonly goal: Spot, steps: StepCounts }
  claim every spot: Spot { leads_to_goal(@steps, @goal, spot) }

spec fn is_counted(steps: StepCounts, spot: Spot) -> Bool { steps[spot.x][spot.y] is not none }

spec fn is_closer(steps: StepCounts, next: Spot?, than: Int) -> Bool {
  next is some(spot) and steps[spot.x][spot.y] is some(count) and count < than
}

// A spot that has a count is the goal, or is beside one that's closer to it.
spec fn leads_to_goal(steps: StepCounts, goal: Spot, spot: Spot) -> Bool {
  if steps[spot.x][spot.y] is some(count) {
    spot == goal
      or is_closer(steps, spot.neighbor(:north), count)
      or is_closer(steps, spot.neighbor(:east), count)
      or is_closer(steps, spot.neighbor(:south), count)
      or is_closer(steps, spot.neighbor(:west), count)
  } else {
    true
  }
}

// Searches breadth first from the goal, over the spots that are clear.
pub fn Routes.to(goal: Spot, is_clear: fn(Spot) -> Bool) -> Routes {
  claim result.goal == goal and result.has(goal)

  // The search enters only clear spots, and misses none that's beside one that it has entered.
  claim every spot: Spot {
    if result.has(spot) { spot == goal or is_clear(spot) }
  }

  claim every spot: Spot, next: Spot {
    if result.has(spot) and spot.is_beside(next) and is_clear(next) { result.has(next) }
  }

  var steps: StepCounts = [[none; height]; width]
  steps[goal.x][goal.y] = 0
  var queue = Deque<Spot>()
  queue.push_back(goal)

  while queue.pop_front() is some(from) {
    invariant every spot: Spot { leads_to_goal(steps, goal, spot) }

    invariant every spot: Spot, next: Spot {
      if is_counted(steps, spot) and spot.is_beside(next) and is_clear(next) {
        is_counted(steps, next) or queue.items().has(spot)
      }
    }

    count = steps[from.x][from.y] else panic("a spot is counted before it's queued")
    for tried, heading in straight_headings {
      invariant steps[goal.x][goal.y] is not none and steps[from.x][from.y] == count
      invariant every spot: Spot { leads_to_goal(steps, goal, spot) }
      invariant every spot: Spot {
        if is_counted(steps, spot) { spot == goal or is_clear(spot) }
      }

      invariant every spot: Spot, beside: Spot {
        if is_counted(steps, spot) and spot.is_beside(beside) and is_clear(beside) {
          is_counted(steps, beside)
            or queue.items().has(spot)
            or (spot == from
              and any way in tried..4 { from.neighbor(straight_headings[way]) == beside })
        }
      }

      next = from.neighbor(heading) else continue
      if steps[next.x][next.y] is none and is_clear(next) {
        steps[next.x][next.y] = count + 1
        queue.push_back(next)
      }
    }
  }

  Routes { goal, steps }
}

pub fn Routes.steps_from(self, spot: Spot) -> Size? { @steps[spot.x][spot.y] }

pub fn Routes.has(self, spot: Spot) -> Bool { @steps_from(spot) is not none }

// The next spot on a walk to the goal by straight steps.
pub spec fn Routes.next_spot(self, spot: Spot) -> Spot {
  claim if @steps_from(spot) is some(before) and spot != @goal {
    spot.is_beside(result) and @steps_from(result) is some(after) and after < before
  }

  count = @steps_from(spot) else return spot
  heading = straight_headings.first_where(way => is_closer(@steps, spot.neighbor(way), count))
    else return spot
  spot.neighbor(heading) else spot
}

// Returns the heading that gains the most, or none at the goal or where there's no way to it.
pub fn Routes.heading_from(self, spot: Spot) -> Heading? {
  claim (result is not none) == (@has(spot) and spot != @goal)
  claim if result is some(heading) {
    spot.neighbor(heading) is some(next)
      and @steps_from(next) is some(after)
      and @steps_from(spot) is some(before)
      and after < before
  }

  if spot == @goal { return none }
  var fewest = try @steps_from(spot)
  var best: Heading? = none
  for heading in Heading.all {
    if spot.neighbor(heading) is some(next)
        and @steps_from(next) is some(count)
        and count < fewest {
      (fewest, best) = (count, heading)
    }
  }

  best
}
