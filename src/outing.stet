// One trip to the park.
part bark_rules, tick_rules

import random
import ./ball { Ball, Loose, rolling }
import ./ground { Heading, Spot }
import ./mouth { Mouth }
import ./park { Park, is_on_blanket }
import ./retriever { Retriever }
import ./rival { Breed, Rival, is_nearest_stopped }

const barks_per_outing = 3

// In spots: how far a bark carries, and how far east a startled rival's ball flies.
const bark_range = 20
const startled_flight = 6

// Where everything starts, and how long it is until the last whistle.
pub data Setup {
  park: Park,
  start: Spot,
  balls: List<(Ball, Spot)>,
  rivals: List<(Breed, Spot)> = [],
  ticks: Size,
  seed: u64 = 0,
}

// What the scoreboard shows. The book keeps these two and a time, as `Scores`.
pub data Tally { longest_juggle: Size = 0, balls_home: Size = 0 }

pub type Outing {
  pub readonly park: Park,
  pub readonly collection: List<Ball>,
  pub readonly retriever: Retriever,
  pub readonly mouth: Mouth,
  pub readonly loose: List<Loose>,
  pub readonly rivals: List<Rival>,
  pub readonly brought_home: List<Ball> = [],
  pub readonly ticks_left: Size,
  pub readonly juggle: Size = 0,  // The pops since there was last no ball rolling.
  pub readonly barks_left: Size = barks_per_outing,
  pub readonly barked_at: Size? = none,  // The ticks that were left at her latest bark.
  longest_juggle: Size = 0,
  rng: random.Rng,
}
  // The dogs and the balls are on open ground, all of which is connected.
  claim @park.is_open(@retriever.spot)
  claim every loose in @loose { @park.is_open(loose.spot) }
  claim every rival in @rivals { @park.is_open(rival.spot) and rival.knows_its_way(@park) }
  claim @juggle <= @longest_juggle
  // Every ball of the collection is in exactly one place.
  claim every kind: Ball {
    @collection.count(ball => ball == kind)
      == @mouth.held.count(ball => ball == kind)
        + @loose.count(loose => loose.ball == kind)
        + @rivals.count(rival => rival.ball() == kind)
        + @brought_home.count(ball => ball == kind)
  }
  // The score never goes down, a ball that's home stays there, and nothing counts after the end.
  claim every pub method {
    (old @brought_home).is_prefix_of(@brought_home)
      and @longest_juggle >= old @longest_juggle
      and @ticks_left <= old @ticks_left
      and (not (old self).is_over() or @tally() == (old self).tally())
  }
  // She lets go of a ball only to make room for a third, or as the outing ends. The oldest goes
  // first.
  claim every pub method {
    @mouth.held == old @mouth.held
      or (@mouth.held is [_] and (old @mouth.held).is_empty())
      or (@mouth.held is [older, _] and (old @mouth.held).last() == older)
      or (@mouth.held.is_empty() and @is_over())
  }
  // Only a bark changes how many are left, so she never gets one back.
  claim every pub method except [bark] { @barks_left == old @barks_left }
  // The park and the collection never change.
  claim every method {
    identical(@park, old @park) and @collection == old @collection
  }

// Anything that would start in an obstacle starts beside it.
pub fn Outing.new(setup: Setup) -> Outing {
  claim result.collection.size == setup.balls.size and result.loose.size == setup.balls.size
  claim result.rivals.size == setup.rivals.size and result.ticks_left == setup.ticks
  claim result.barks_left == 3

  // She and the balls start just where they're put, if that's open ground.
  claim if setup.park.is_open(setup.start) { result.retriever.spot == setup.start }
  claim every at, placed in setup.balls {
    if setup.park.is_open(placed.1) { result.loose[at] == Loose.lying(placed.0, placed.1) }
  }

  Outing {
    park: setup.park,
    collection: setup.balls.map(((ball, _)) => ball),
    retriever: Retriever.new(setup.park.open_spot_near(setup.start)),
    mouth: Mouth.new(),
    loose: setup.balls.map(((ball, spot)) => Loose.lying(ball, setup.park.open_spot_near(spot))),
    rivals: setup.rivals.map(((breed, spot)) => Rival.new(breed, setup.park.open_spot_near(spot))),
    ticks_left: setup.ticks,
    rng: random.new(setup.seed),
  }
}

// Nothing has changed but the retriever, who is still on the same spot.
pub spec fn Outing.has_only_turned_her(self, before: Outing) -> Bool {
  identical(self, Outing { ..before, retriever: @retriever })
    and @retriever.spot == before.retriever.spot
}

pub fn Outing.steer(edit self, heading: Heading) {
  claim @has_only_turned_her(old self) and @retriever.heading == heading
  claim if @park.step(@retriever.spot, heading) is not none { @retriever.is_running }

  @retriever.steer(heading, @park)
}

pub fn Outing.sit(edit self) {
  claim @has_only_turned_her(old self) and not @retriever.is_running

  @retriever.sit()
}

// Makes every thief in range let go of its ball. If there's none, she saves her bark.
pub fn Outing.bark(edit self) {
  claim @has_tried_to_bark(old self)

  // It's never free, and never wasted: she loses a bark just when a ball comes loose.
  claim @barks_left == old @barks_left - if @loose.size > (old @loose).size { 1 } else { 0 }

  // It doesn't disturb a rival that has no ball or is out of range, or a ball that was loose.
  claim every at, rival in old @rivals {
    if rival.ball() is none or @retriever.spot.squared_distance(rival.spot) > 20 * 20 {
      identical(@rivals[at], rival)
    }
  }

  claim (old @loose).is_prefix_of(@loose) and rolling(@loose) == rolling(old @loose)

  if @is_over() or @barks_left == 0 { return }
  if not @rivals.any(rival => is_thief_in_range(rival, @retriever.spot)) { return }
  @barks_left -= 1
  @barked_at = @ticks_left

  // The balls have to land in this order of breed, whatever order the rivals are in, since the one
  // that has been loose longest wins a tie.
  @startle(:terrier)
  @startle(:poodle)
  @startle(:dachshund)
}

fn is_thief_in_range(rival: Rival, from: Spot) -> Bool {
  rival.ball() is not none and from.squared_distance(rival.spot) <= bark_range * bark_range
}

// Has each thief of this breed that's in range let go of its ball.
fn Outing.startle(edit self, breed: Breed) {
  claim @loose == old @loose + let_go_by(breed, old @rivals, @retriever.spot, @park)
  claim @rivals.size == (old @rivals).size and every at, rival in old @rivals {
    is_its_turn = rival.breed == breed and is_startled(rival, @retriever.spot)
    identical(@rivals[at], if is_its_turn { rival.after_surrender() } else { rival })
  }

  for edit rival in @rivals {
    if rival.breed == breed
        and is_thief_in_range(rival, @retriever.spot)
        and rival.surrender() is some(ball) {
      @loose.push(Loose.lying(ball, @park.landing_east_of(rival.spot, startled_flight)))
    }
  }
}

// Returns the balls that she has yet to fetch, whether they're loose or a rival has them.
pub fn Outing.balls_out(self) -> List<(Ball, Spot)> {
  @loose.map(loose => (loose.ball, loose.spot))
    + @rivals.filter_map(rival => rival.ball().map(ball => (ball, rival.spot)))
}

pub fn Outing.is_every_ball_home(self) -> Bool { @brought_home.size == @collection.size }

pub fn Outing.is_over(self) -> Bool {
  // It ends early just when there's no ball on the grass or in any dog's mouth.
  claim result == (@ticks_left == 0 or (@mouth.held.is_empty() and @field().has_no_ball()))

  proof counts_add_up(self)
  @ticks_left == 0 or @is_every_ball_home()
}

pub fn Outing.tally(self) -> Tally {
  claim result.longest_juggle == @longest_juggle and result.balls_home == @brought_home.size
  claim result.balls_home <= @collection.size

  proof counts_add_up(self)
  Tally { longest_juggle: @longest_juggle, balls_home: @brought_home.size }
}

pub fn Outing.tick(edit self) {
  // The last whistle always comes, and nothing happens after it.
  claim if old @ticks_left == 0 { identical(self, old self) }
  claim if not (old self).is_over() { @ticks_left == old @ticks_left - 1 }

  // She and the loose balls each move on by one tick, the owner takes those on the blanket, and
  // then comes the grab that's due.
  spec is_on = not (old self).is_over()
  spec rolled = (old self).rolled()
  spec due = (old self).next_grab()
  claim if is_on { @retriever == due.dog }

  // Her mouth changes only by one grab, or by handing over its balls when it's time to.
  claim if is_on {
    @mouth.held == if @is_time_to_let_go() { [] } else { due.mouthful() }
  }

  // Once a ball's short flight is over, running over it on the grass gets her a ball, even if it
  // has stopped.
  claim if is_on and @retriever.is_running and not is_on_blanket(@retriever.spot) {
    every ball in old @loose {
      if ball.flight_left <= 1 and not ball.is_rolling() and ball.spot == @retriever.spot {
        due.taken() is not none
      }
    }
  }

  // Every ball that touches the blanket gets home, whatever the dogs are doing. The only others
  // that do are those that she hands over.
  claim if is_on {
    @brought_home
      == old @brought_home
        + on_blanket(rolled)
        + on_blanket(due.loose_after())
        + if @is_time_to_let_go() { due.mouthful() } else { [] }
  }

  // Each pop adds one to the juggle, which breaks just when no ball is rolling.
  claim if is_on {
    @juggle == due.popped().size + if rolling(rolled).size > 0 { old @juggle } else { 0 }
  }

  claim @longest_juggle == max(old @longest_juggle, @juggle)

  // Every rival has one turn, and the loose balls are those that the grab and the rivals left.
  claim if is_on { @field().has_moved_rivals(due.field_after(), @park) }

  if @is_over() { return }
  @ticks_left -= 1
  @retriever.run(@park)
  @roll_balls()
  @gather_on_blanket()
  prove identical(@grab_now(), due)
  @grab_ball_in_reach()
  @gather_on_blanket()  // She may have popped one onto it.
  prove identical(@field(), due.field_after())
  @move_rivals()
  proof counts_add_up(self)

  // She won't let go while a ball is still out, until the last whistle makes her.
  if @brought_home.size + @mouth.held.size == @collection.size or @ticks_left == 0 {
    @hand_over_mouthful()
  }
}

fn Outing.roll_balls(edit self) {
  claim @loose == (old @loose).map(ball => ball.after_roll(@park))
  claim @juggle == if rolling(@loose).size > 0 { old @juggle } else { 0 }

  for edit loose in @loose { loose.roll(@park) }
  if not @loose.any(loose => loose.is_rolling()) { @juggle = 0 }
}

// Those with a ball go first, so that the others see any that they drop before choosing one.
fn Outing.move_rivals(edit self) {
  claim @field().has_moved_rivals((old self).field(), @park)

  spec before = @field()
  had_ball = @rivals.map(rival => rival.ball() is not none)
  for at in 0..@rivals.size {
    invariant @field().is_partway(before, @park, carriers: at, others: 0)

    if had_ball[at] { @rivals[at].act(@park, edit @loose, edit @rng) }
  }

  for at in 0..@rivals.size {
    invariant @field().is_partway(before, @park, carriers: @rivals.size, others: at)

    if not had_ball[at] {
      spec partway = @field()
      @rivals[at].act(@park, edit @loose, edit @rng)
      proof one_more_turn(before, partway, @field(), @park, at)
    }
  }
}

// The whole of a tick's grab: she gets a ball if she can, and a pop adds to the juggle.
fn Outing.grab_ball_in_reach(edit self) {
  spec due = (old self).grab_now()
  claim @mouth.held == due.mouthful() and @loose == due.loose_after()
  claim identical(@rivals, due.rivals_after())
  claim @juggle == old @juggle + due.popped().size
  claim @longest_juggle == max(old @longest_juggle, @juggle)

  ball = pick_up_or_snatch(@retriever, edit @loose, edit @rivals) else return
  if put_in_mouth(ball, @retriever, edit @mouth, edit @loose) {
    @juggle += 1
    @longest_juggle = max(@longest_juggle, @juggle)
  }
}

// A grab's first half: takes one ball in reach off the ground, or else from a rival.
fn pick_up_or_snatch(
  retriever: Retriever,
  edit loose: List<Loose>,
  edit rivals: List<Rival>,
) -> Ball? {
  // Wherever a ball has got to, she gets one by running over its spot.
  claim if retriever.is_running
      and ((old loose).any(ball => ball.spot == retriever.spot and ball.can_be_grabbed())
        or (old rivals).any(rival => rival.spot == retriever.spot and rival.ball() is not none)) {
    result is not none
  }

  if loose.find_where(ball => ball.can_be_grabbed() and retriever.can_grab_at(ball.spot))
      is some(at) {
    return loose.remove(at).ball
  }

  thief =
    try rivals.find_where(rival => rival.ball() is not none and retriever.can_grab_at(rival.spot))
  rivals[thief].surrender()
}

// A grab's second half. Returns true if that popped a ball.
fn put_in_mouth(
  ball: Ball,
  retriever: Retriever,
  edit mouth: Mouth,
  edit loose: List<Loose>,
) -> Bool {
  // A third ball always shoots the oldest out from where she is, the way she's running.
  claim loose
    == if old mouth.held is [oldest, _] {
      old loose + [Loose.popped(oldest, retriever.spot, retriever.heading)]
    } else {
      old loose
    }

  popped = mouth.grab(ball) else return false
  loose.push(Loose.popped(popped, retriever.spot, retriever.heading))
  true
}

// The owner catches every ball that touches the blanket.
fn Outing.gather_on_blanket(edit self) {
  claim not @loose.any(loose => is_on_blanket(loose.spot))
  claim @loose == off_blanket(old @loose)
    and @brought_home == old @brought_home + on_blanket(old @loose)

  for at, loose in @loose {
    invariant @brought_home == old @brought_home + on_blanket(@loose[..at])
    invariant every kind: Ball {
      @brought_home.count(ball => ball == kind)
          + off_blanket(@loose[..at]).count(ball => ball.ball == kind)
        == (old @brought_home).count(ball => ball == kind)
          + @loose[..at].count(ball => ball.ball == kind)
    }

    if is_on_blanket(loose.spot) { @brought_home.push(loose.ball) }
  }

  @loose.retain(loose => not is_on_blanket(loose.spot))
}

fn Outing.hand_over_mouthful(edit self) {
  claim if is_on_blanket(@retriever.spot) {
    @mouth.held.is_empty() and @brought_home == old @brought_home + old @mouth.held
  } else {
    @mouth.held == old @mouth.held and @brought_home == old @brought_home
  }

  if not is_on_blanket(@retriever.spot) { return }
  while @mouth.release() is some(ball) { @brought_home.push(ball) }
}
