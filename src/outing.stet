// One trip to the park.
import ./ball { Ball, Loose }
import ./ground { Heading, Spot }
import ./mouth { Mouth }
import ./park { Park, is_on_blanket }
import ./retriever { Retriever }

// Where everything starts.
pub data Setup { park: Park, start: Spot, balls: List<(Ball, Spot)> }

pub type Outing {
  pub readonly park: Park,
  pub readonly collection: List<Ball>,
  pub readonly retriever: Retriever,
  pub readonly mouth: Mouth,
  pub readonly loose: List<Loose>,
  pub readonly home: List<Ball> = [],
}
  // She and the balls are on open ground, all of which is connected.
  claim @park.is_open(@retriever.spot)
  claim every loose in @loose { @park.is_open(loose.spot) }
  // Every ball of the collection is in exactly one place.
  claim every kind: Ball {
    @collection.count(ball => ball == kind)
      == @mouth.held.count(ball => ball == kind)
        + @loose.count(loose => loose.ball == kind)
        + @home.count(ball => ball == kind)
  }

// Anything that would start in an obstacle starts beside it.
pub fn Outing.new(setup: Setup) -> Outing {
  Outing {
    park: setup.park,
    collection: setup.balls.map(((ball, _)) => ball),
    retriever: Retriever.new(setup.park.open_spot_near(setup.start)),
    mouth: Mouth.new(),
    loose: setup.balls.map(((ball, spot)) => Loose.lying(ball, setup.park.open_spot_near(spot))),
  }
}

pub fn Outing.steer(edit self, heading: Heading) { @retriever.steer(heading) }

pub fn Outing.sit(edit self) { @retriever.sit() }

pub fn Outing.is_every_ball_home(self) -> Bool { @home.size == @collection.size }

pub fn Outing.tick(edit self) {
  @retriever.run(@park)
  for edit loose in @loose { loose.roll(@park) }
  @grab_loose_ball()
  @gather_on_blanket()
  if @loose.is_empty() { @hand_over_mouthful() }
}

fn Outing.grab_loose_ball(edit self) {
  at = @loose.find_where(loose => loose.can_be_grabbed() and @retriever.can_grab_at(loose.spot))
    else return
  grabbed = @loose.remove(at)
  grab(grabbed.ball, @retriever, edit @mouth, edit @loose)
}

fn grab(ball: Ball, retriever: Retriever, edit mouth: Mouth, edit loose: List<Loose>) {
  // A third ball always shoots the oldest out from where she is, the way she's running.
  claim loose
    == if old mouth.held is [oldest, _] {
      old loose + [Loose.popped(oldest, retriever.spot, retriever.heading)]
    } else {
      old loose
    }

  if mouth.grab(ball) is some(popped) {
    loose.push(Loose.popped(popped, retriever.spot, retriever.heading))
  }
}

// The owner catches every ball that touches the blanket.
fn Outing.gather_on_blanket(edit self) {
  claim not @loose.any(loose => is_on_blanket(loose.spot))

  while @loose.find_where(loose => is_on_blanket(loose.spot)) is some(at) {
    @home.push(@loose.remove(at).ball)
  }
}

fn Outing.hand_over_mouthful(edit self) {
  if not is_on_blanket(@retriever.spot) { return }
  while @mouth.release() is some(ball) { @home.push(ball) }
}
