// The terms that the claims about a tick use. None of this runs. It says again some of what
// outing.stet does, and has to stay separate, or one slip would change both.
part of outing

// The rivals and the loose balls, at some point in a tick.
spec data Field { rivals: [Rival], loose: [Loose] }

spec fn Outing.field(self) -> Field { Field { rivals: @rivals, loose: @loose } }

spec fn Field.has_no_ball(self) -> Bool {
  @loose.size == 0 and every rival in @rivals { rival.ball() is none }
}

// A ball of this kind lies still at this spot, or a rival is about to drop one there.
spec fn Field.has_stopped_ball(self, kind: Ball, spot: Spot) -> Bool {
  (any ball in @loose {
    ball.ball == kind and ball.spot == spot and not ball.is_rolling()
  }) or any rival in @rivals { rival.is_about_to_drop(Loose.lying(kind, spot)) }
}

// Whatever the rival is chasing, or has just picked up, had stopped.
spec fn Field.went_for_stopped_ball(self, before: Field, at: Int) -> Bool {
  match @rivals[at].activity {
    :chasing(target) => any kind: Ball { before.has_stopped_ball(kind, target) }
    :carrying(kind, _) if before.rivals[at].is_free() =>
      before.has_stopped_ball(kind, before.rivals[at].spot)
    else => true
  }
}

// If the rival was free, it has gone for a ball that's as near on foot as any that's still lying
// there.
spec fn Field.missed_no_nearer_ball(self, before: Field, at: Int, park: Park) -> Bool {
  from = before.rivals[at].spot
  not before.rivals[at].is_free() or every ball in @loose {
    ball.is_rolling() or match @rivals[at].activity {
      :chasing(target) => park.distance(from, target) <= park.distance(from, ball.spot)
      :carrying(_, _) => true
      :watching | :resting(_) => false
    }
  }
}

// The rival has had exactly one turn, and went only for the nearest ball that had stopped.
spec fn Field.has_moved_rival(self, before: Field, at: Int, park: Park) -> Bool {
  @rivals[at].has_had_turn(before.rivals[at])
    and @went_for_stopped_ball(before, at)
    and @missed_no_nearer_ball(before, at, park)
}

// The loose balls are as they were, but for stopped ones that a rival has picked up or dropped.
spec fn Field.has_kept_balls(self, before: Field) -> Bool {
  rolling(@loose) == rolling(before.loose)
    and (every ball in before.loose {
      @loose.has(ball) or any at, rival in @rivals { rival.has_picked_up(before.rivals[at], ball) }
    })
    and every ball in @loose {
      before.loose.has(ball) or any rival in before.rivals { rival.is_about_to_drop(ball) }
    }
}

spec fn Field.has_moved_rivals(self, before: Field, park: Park) -> Bool {
  @rivals.size == before.rivals.size
    and @has_kept_balls(before)
    and every at in 0..@rivals.size { @has_moved_rival(before, at, park) }
}

// Partway through the rivals' turns, when the first `carriers` of them have gone if they had a
// ball, and the first `others` if they didn't.
spec fn Field.is_partway(self, before: Field, park: Park, carriers: Int, others: Int) -> Bool {
  @rivals.size == before.rivals.size
    and @has_kept_balls(before)
    and every at, rival in before.rivals {
      if at < if rival.ball() is none { others } else { carriers } {
        @has_moved_rival(before, at, park)
      } else {
        identical(@rivals[at], rival)
      }
    }
}

// The loose balls, one tick later.
spec fn Outing.rolled(self) -> [Loose] { @loose.map(ball => ball.after_roll(@park)) }

// The point in a tick when she and the balls have moved, the owner has taken those that reached the
// blanket, and she's about to grab.
spec data Grab { dog: Retriever, held: [Ball], field: Field }

spec fn Outing.grab_now(self) -> Grab {
  Grab { dog: @retriever, held: @mouth.held, field: @field() }
}

spec fn Outing.next_grab(self) -> Grab {
  Grab {
    dog: @retriever.after_run(@park),
    held: @mouth.held,
    field: Field { rivals: @rivals, loose: off_blanket(@rolled()) },
  }
}

spec fn Grab.reaches(self, spot: Spot) -> Bool {
  @dog.is_running and @dog.spot.squared_distance(spot) <= 10
}

// She takes the first loose ball that she can, or else robs the first rival that she can.
spec fn Grab.loose_at(self) -> Int? {
  @field.loose.find_where(ball => ball.flight_left == 0 and @reaches(ball.spot))
}

spec fn Grab.thief_at(self) -> Int? {
  if @loose_at() is not none { return none }
  @field.rivals.find_where(rival => rival.ball() is not none and @reaches(rival.spot))
}

spec fn Grab.taken(self) -> Ball? {
  if @loose_at() is some(at) {
    @field.loose[at].ball
  } else {
    @field.rivals[try @thief_at()].ball()
  }
}

// A third ball shoots the oldest out from where she is, the way she's running.
spec fn Grab.popped(self) -> [Loose] {
  if @taken() is not none and @held is [oldest, _] {
    [Loose.popped(oldest, @dog.spot, @dog.heading)]
  } else {
    []
  }
}

spec fn Grab.mouthful(self) -> [Ball] {
  taken = @taken() else return @held
  if @held is [_, newer] { [newer, taken] } else { @held + [taken] }
}

spec fn Grab.loose_after(self) -> [Loose] {
  if @loose_at() is some(at) {
    @field.loose.without(at) + @popped()
  } else {
    @field.loose + @popped()
  }
}

// A rival that she robs lies down to rest.
spec fn Grab.rivals_after(self) -> [Rival] {
  at = @thief_at() else return @field.rivals
  @field.rivals.with_item_at(at, @field.rivals[at].after_surrender())
}

spec fn on_blanket(loose: [Loose]) -> [Ball] {
  loose.filter(ball => is_on_blanket(ball.spot)).map(ball => ball.ball)
}

spec fn off_blanket(loose: [Loose]) -> [Loose] {
  loose.filter(ball => not is_on_blanket(ball.spot))
}

// What the grab and then the owner leave for the rivals.
spec fn Grab.field_after(self) -> Field {
  Field { rivals: @rivals_after(), loose: off_blanket(@loose_after()) }
}

// She's on the blanket, and either no ball is loose or with a rival, or it's the last whistle.
spec fn Outing.is_time_to_let_go(self) -> Bool {
  is_on_blanket(@retriever.spot) and (@ticks_left == 0 or @field().has_no_ball())
}

// Since no ball is lost, those at home and in her mouth are all of them just if none is out.
proof fn counts_add_up(outing: Outing) {
  claim outing.collection.size
    == outing.mouth.held.size
      + outing.loose.size
      + outing.rivals.count(rival => rival.ball() is not none)
      + outing.brought_home.size

  prove outing.collection.size
    == Ball.all.sum(kind => outing.collection.count(ball => ball == kind))
  prove outing.brought_home.size
    == Ball.all.sum(kind => outing.brought_home.count(ball => ball == kind))
  prove outing.mouth.held.size
    == Ball.all.sum(kind => outing.mouth.held.count(ball => ball == kind))
  prove outing.loose.size == Ball.all.sum(kind => outing.loose.count(loose => loose.ball == kind))
}

// A turn by the next rival that had no ball leaves the earlier turns as good as they were.
proof fn one_more_turn(before: Field, partway: Field, after: Field, park: Park, at: Int) {
  require 0 <= at < before.rivals.size and before.rivals[at].ball() is none
  require partway.is_partway(before, park, carriers: before.rivals.size, others: at)
  require after.rivals.size == partway.rivals.size and every other, rival in after.rivals {
    other == at or identical(rival, partway.rivals[other])
  }

  require after.rivals[at].has_had_turn(partway.rivals[at])
  require if after.rivals[at].activity is :chasing(target) {
    is_nearest_stopped(park, partway.loose, partway.rivals[at].spot, target)
  }

  require if partway.rivals[at].is_free() and any ball in partway.loose { not ball.is_rolling() } {
    after.rivals[at].activity is :chasing(_) | :carrying(_, _)
  }

  require rolling(after.loose) == rolling(partway.loose)
  require every ball in partway.loose {
    after.loose.has(ball) or after.rivals[at].has_picked_up(partway.rivals[at], ball)
  }

  require every ball in after.loose { partway.loose.has(ball) }
  require after.rivals[at].ball() is none
    or any ball in partway.loose { after.rivals[at].has_picked_up(partway.rivals[at], ball) }
  claim after.is_partway(before, park, carriers: before.rivals.size, others: at + 1)
}
