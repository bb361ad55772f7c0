// A proof that a free rival gets to the nearest stopped ball and picks it up. The game never calls
// this.
part of rival

// `ticks` has the loose balls at each tick, and the stopped ones stay at `spots`, whatever the rest
// do.
pub fn gets_its_ball(
  start: Rival,
  park: Park,
  spots: [Spot],
  nearest: Size,
  ticks: [List<Loose>],
  edit rng: random.Rng,
) -> Bool {
  proved require start.is_free() and start.knows_its_way(park)
  proved require is_first_choice(park, spots, start.spot, nearest)
  proved require every balls in ticks {
    stopped_spots(balls) == spots and every ball in balls { park.is_open(ball.spot) }
  }

  // The slowest breed needs about 11 ticks for a step, which gains at least 10.
  claim if ticks.size > 2 * park.distance(start.spot, spots[nearest]) + 12 { result }

  target = spots[nearest]
  var rival = start
  for tick, loose in ticks {
    invariant rival.is_free() and rival.knows_its_way(park)
    invariant is_first_choice(park, spots, rival.spot, nearest)
    invariant 130 * tick
      <= rival.stride.progress
        + 142 * (park.distance(start.spot, target) - park.distance(rival.spot, target))

    spec before = rival
    var balls = copy loose
    rival.act(park, edit balls, edit rng)
    if rival.ball() is not none { return rival.spot == target }
    prove rival.activity == :chasing(target)
    prove every other in spots {
      if rival.spot != before.spot {
        park.distance(before.spot, other)
          <= step_length(rival.heading) + park.distance(rival.spot, other)
      }
    } by {
      step_gains_no_more(park, before.spot, rival.heading, rival.spot, other)
    }
  }

  false
}
