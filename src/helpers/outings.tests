// How tests set up an outing, and the balls and rivals in it.
import ../ball { Ball, Loose }
import ../ground { Spot, X, Y }
import ../outing { Outing, Setup }
import ../park { Obstacle, Park }
import ../rival { Breed, Rival }

// She's sitting at `her`, with `held` in her mouth, oldest first. `juggle` is her longest so far,
// and is still going if a ball is rolling.
pub fn staged(
  her: Spot,
  loose: [Loose] = [],
  held: [Ball] = [],
  rivals: [Rival] = [],
  obstacles: [Obstacle] = [],
  ticks: Size = 1000,
  juggle: Size = 0,
) -> Outing {
  collection = held + loose.map(ball => ball.ball) + rivals.filter_map(dog => dog.ball())
  var staging = Outing.new(Setup {
    park: Park.new(copy obstacles),
    start: her,
    balls: collection.map(ball => (ball, her)),
    ticks,
  })

  outing.rearrange(edit staging, held, loose, rivals)
  outing.set_juggle(edit staging, juggle)
  staging
}

pub fn wait(edit current: Outing, ticks: Int) {
  for _ in 0..ticks { current.tick() }
}

pub fn lying(ball: Ball, x: X, y: Y) -> Loose { Loose.lying(ball, Spot { x, y }) }

// These balls, all lying on one spot.
pub fn heap(balls: [Ball], spot: Spot) -> List<Loose> { balls.map(ball => Loose.lying(ball, spot)) }

// A rival that's taking a ball to the west end.
pub fn thief(breed: Breed, ball: Ball, x: X, y: Y) -> Rival {
  rival.carrying(breed, ball, Spot { x, y }, to: Spot { x: 6, y })
}
