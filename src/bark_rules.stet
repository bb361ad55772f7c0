// The terms that the claims about a bark use. None of this runs. It says again some of what
// outing.stet does, and has to stay separate, or one slip would change both.
part of outing

// It has a ball, and is within 20 spots of her as the crow flies.
spec fn is_startled(rival: Rival, her: Spot) -> Bool {
  (dx, dy) = (her.x - rival.spot.x, her.y - rival.spot.y)
  rival.activity is :carrying(_, _) and dx * dx + dy * dy <= 400
}

spec fn Outing.can_bark(self) -> Bool {
  not @is_over()
    and @barks_left > 0
    and any rival in @rivals { is_startled(rival, @retriever.spot) }
}

// The balls that the startled rivals of one breed let go, as they land.
spec fn let_go_by(breed: Breed, rivals: [Rival], her: Spot, park: Park) -> [Loose] {
  rivals
    .filter(rival => rival.breed == breed and is_startled(rival, her))
    .filter_map(rival => Loose.lying(try rival.ball(), park.landing_east_of(rival.spot, 6)))
}

// This is `before` just after F. If she could bark, that has cost her one, each startled rival is
// as if she had robbed it, their balls have landed in order of breed, and nothing else has changed.
pub spec fn Outing.has_tried_to_bark(self, before: Outing) -> Bool {
  if not before.can_bark() { return identical(self, before) }
  her = before.retriever.spot
  identical(self, Outing {
    ..before,
    rivals: @rivals,
    loose: @loose,
    barks_left: @barks_left,
    barked_at: before.ticks_left,
  })
    and @barks_left == before.barks_left - 1
    and @rivals.size == before.rivals.size
    and (every at, rival in before.rivals {
      identical(@rivals[at], if is_startled(rival, her) { rival.after_surrender() } else { rival })
    })
    and @loose
      == before.loose
        + let_go_by(:terrier, before.rivals, her, @park)
        + let_go_by(:poodle, before.rivals, her, @park)
        + let_go_by(:dachshund, before.rivals, her, @park)
}
