// The terms that the claims about a rival use. The game runs none of this. It says again some of
// what rival.stet does, and has to stay separate, or one slip would change both.
part of rival

// It's on open ground, as is the place that it's taking a ball to, and its routes are for this
// park.
pub spec fn Rival.knows_its_way(self, park: Park) -> Bool {
  park.is_open(@spot)
    and (if @activity is :carrying(_, to) { park.is_open(to) } else { true })
    and every routes in @routes { park.is_mapped_by(routes) }
}

pub spec fn Rival.is_free(self) -> Bool { @activity is :watching | :chasing(_) }

pub spec fn Rival.is_starting_to_rest(self) -> Bool {
  @activity is :resting(ticks) and ticks == @breed.rest_seconds * ticks_per_second
}

// For claims, which can't call a method that edits.
pub fn Rival.after_surrender(self) -> Rival {
  claim never panics
  claim if @ball() is not none { result.is_starting_to_rest() and result.spot == @spot }

  var rival = self
  _ = rival.surrender()
  rival
}

// This is `before` after exactly one tick of whatever it was doing.
pub spec fn Rival.has_had_turn(self, before: Rival) -> Bool {
  opaque
  is_still = @spot == before.spot
  @breed == before.breed and match before.activity {
    :watching | :chasing(_) => match @activity {
      :chasing(target) => @has_run_toward(before, target)
      :watching => is_still
      :carrying(_, to) => is_still and goes_no_nearer_home(@spot, to)
      :resting(_) => false
    }
    :carrying(_, to) if before.spot == to => is_still and @is_starting_to_rest()
    :carrying(_, to) => @activity == before.activity and @has_run_toward(before, to)
    :resting(ticks) if ticks <= 1 => is_still and @activity == :watching
    :resting(ticks) => is_still and @activity is :resting(left) and left == ticks - 1
  }
}

// It has run for one tick at its breed's speed, and any step that it took shortened its way there.
spec fn Rival.has_run_toward(self, before: Rival, goal: Spot) -> Bool {
  opaque
  has_stepped = @spot != before.spot
  @stride.follows(before.stride, @breed.speed, before.heading, has_stepped)
    and if has_stepped {
      before.spot.neighbor(@heading) == @spot and any routes in @routes {
        routes.goal == goal
          and routes.length_from(before.spot) is some(far)
          and routes.length_from(@spot) is some(near)
          and near < far
      }
    } else {
      true
    }
}

// A ball has stopped at `target`, and none has stopped any nearer on foot.
pub spec fn is_nearest_stopped(park: Park, balls: [Loose], from: Spot, target: Spot) -> Bool {
  (any ball in balls { ball.spot == target and not ball.is_rolling() }) and every other in balls {
    other.is_rolling() or park.distance(from, target) <= park.distance(from, other.spot)
  }
}

// No other spot is nearer on foot than this one, and none that's as near comes before it.
spec fn is_first_choice(park: Park, spots: [Spot], from: Spot, at: Int) -> Bool {
  0 <= at < spots.size and every other_at, other in spots {
    if other_at < at {
      park.distance(from, spots[at]) < park.distance(from, other)
    } else {
      park.distance(from, spots[at]) <= park.distance(from, other)
    }
  }
}

// The same, for a target that's given by its spot.
spec fn is_first_of_nearest(park: Park, spots: [Spot], from: Spot, target: Spot) -> Bool {
  any at, spot in spots { spot == target and is_first_choice(park, spots, from, at) }
}

// It's chasing only the nearest of these balls that has stopped, and has picked up only that one.
// If it was free and a ball had stopped, it has gone.
spec fn Rival.has_gone_for_nearest(self, before: Rival, balls: [Loose], park: Park) -> Bool {
  (if @activity is :chasing(target) { is_nearest_stopped(park, balls, before.spot, target) })
    and (if @ball() is not none and before.ball() is none {
      is_nearest_stopped(park, balls, before.spot, @spot)
    })
    and if before.is_free() and balls.any(ball => not ball.is_rolling()) {
      @activity is :chasing(_) | :carrying(_, _)
    }
}

// Any step that it has taken is on a shortest walk to the target.
spec fn Rival.is_on_shortest_walk(self, before: Rival, target: Spot, park: Park) -> Bool {
  @spot == before.spot
    or park.distance(before.spot, target) == step_length(@heading) + park.distance(@spot, target)
}

// The rule for where a ball is carried has two forms. This is the weaker, which holds in any park:
// the ball gets no nearer home, unless it was by the west fence.
spec fn goes_no_nearer_home(from: Spot, to: Spot) -> Bool {
  opaque
  from.x <= 6 or squared_distance_home(to) >= squared_distance_home(from)
}

// This is the stronger, which holds if the drop column is open: the ball gets farther from home, or
// else it was by the west fence and ends up in that column.
spec fn goes_farther_from_home(from: Spot, to: Spot) -> Bool {
  opaque
  if from.x <= 6 { to.x == 6 } else { squared_distance_home(to) > squared_distance_home(from) }
}

spec fn is_drop_column_open(park: Park) -> Bool {
  every spot: Spot { spot.x != 6 or park.is_open(spot) }
}

pub spec fn Rival.has_picked_up(self, before: Rival, ball: Loose) -> Bool {
  before.is_free() and before.spot == ball.spot and @ball() == ball.ball and not ball.is_rolling()
}

pub spec fn Rival.is_about_to_drop(self, ball: Loose) -> Bool {
  @activity == :carrying(ball.ball, @spot) and ball == Loose.lying(ball.ball, @spot)
}

// Between the balls that it found and those that it left, one has gone only if it picked that up,
// and one has appeared only if it dropped that. If it was free, any ball that it has is one of
// those.
spec fn Rival.has_moved_only_its_ball(self, before: Rival, found: [Loose], left: [Loose]) -> Bool {
  (every ball in found { left.has(ball) or @has_picked_up(before, ball) })
    and (every ball in left { found.has(ball) or before.is_about_to_drop(ball) })
    and if before.is_free() {
      (every ball in left { found.has(ball) })
        and (@ball() is none or any ball in found { @has_picked_up(before, ball) })
    }
}

// A ball that it was about to drop has gone last. Otherwise it has taken out at most one.
spec fn Rival.keeps_in_order(self, found: [Loose], left: [Loose]) -> Bool {
  opaque
  if @activity is :carrying(ball, to) and @spot == to {
    left == found + [Loose.lying(ball, to)]
  } else {
    left == found or any at in 0..found.size { left == found.without(at) }
  }
}
