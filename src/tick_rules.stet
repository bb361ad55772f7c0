// The terms that the claims about a tick use. None of this runs, and it mustn't share code with
// what it checks.
part of outing

// The rivals and the loose balls, at some point in a tick.
spec data Field { rivals: [Rival], loose: [Loose] }

spec fn Outing.field(self) -> Field { Field { rivals: @rivals, loose: @loose } }

// A ball of this kind lies still at this spot, or a rival is about to drop one there.
spec fn Field.has_stopped_ball(self, kind: Ball, spot: Spot) -> Bool {
  (any ball in @loose {
    ball.ball == kind and ball.spot == spot and not ball.is_rolling()
  }) or any rival in @rivals { rival.is_about_to_drop(Loose.lying(kind, spot)) }
}

// Whatever the rival is chasing, or has just picked up, had stopped.
spec fn Field.went_for_stopped_ball(self, before: Field, at: Int) -> Bool {
  match @rivals[at].activity {
    :chasing(target) => any kind: Ball { before.has_stopped_ball(kind, target) }
    :carrying(kind, _) if before.rivals[at].is_free() =>
      before.has_stopped_ball(kind, before.rivals[at].spot)
    else => true
  }
}

// If the rival was free, it has gone for a ball that's as near as any that's still lying there.
spec fn Field.missed_no_nearer_ball(self, before: Field, at: Int) -> Bool {
  from = before.rivals[at].spot
  not before.rivals[at].is_free() or every ball in @loose {
    ball.is_rolling() or match @rivals[at].activity {
      :chasing(target) => from.squared_distance(target) <= from.squared_distance(ball.spot)
      :carrying(_, _) => true
      :watching | :resting(_) => false
    }
  }
}

// The rival has had exactly one turn, and went only for the nearest ball that had stopped.
spec fn Field.has_moved_rival(self, before: Field, at: Int) -> Bool {
  @rivals[at].has_had_turn(before.rivals[at])
    and @went_for_stopped_ball(before, at)
    and @missed_no_nearer_ball(before, at)
}

// The loose balls are as they were, but for stopped ones that a rival has picked up or dropped.
spec fn Field.has_kept_balls(self, before: Field) -> Bool {
  rolling(@loose) == rolling(before.loose)
    and (every ball in before.loose {
      @loose.has(ball) or any at, rival in @rivals { rival.has_picked_up(before.rivals[at], ball) }
    })
    and every ball in @loose {
      before.loose.has(ball) or any rival in before.rivals { rival.is_about_to_drop(ball) }
    }
}

spec fn Field.has_moved_rivals(self, before: Field) -> Bool {
  @rivals.size == before.rivals.size
    and @has_kept_balls(before)
    and every at in 0..@rivals.size { @has_moved_rival(before, at) }
}

// Partway through the rivals' turns, when the first `carriers` of them have gone if they had a
// ball, and the first `others` if they didn't.
spec fn Field.is_partway(self, before: Field, carriers: Int, others: Int) -> Bool {
  @rivals.size == before.rivals.size
    and @has_kept_balls(before)
    and every at, rival in before.rivals {
      if at < if rival.ball() is none { others } else { carriers } {
        @has_moved_rival(before, at)
      } else {
        identical(@rivals[at], rival)
      }
    }
}
