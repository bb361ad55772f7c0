// The retriever's mouth: a queue with room for two balls.
import ./ball { Ball }

// `held` has the oldest ball first. `entered` and `left` list every ball that ever went in or came
// out, for the claims alone.
pub type Mouth {
  pub readonly held: List<Ball> = [],
  entered: ProofOnly<List<Ball>> = proof_only([]),
  left: ProofOnly<List<Ball>> = proof_only([]),
}
  claim @held.size <= 2
  // Balls leave in the order they entered.
  claim @entered == @left + @held

pub fn Mouth.new() -> Mouth { Mouth {} }

// Returns the ball that another grab would pop out.
pub fn Mouth.next_out(self) -> Ball? {
  if @held.size == 2 { @held[0] } else { none }
}

// Takes a ball in, and returns the one that had to make room for it.
pub fn Mouth.grab(edit self, ball: Ball) -> Ball? {
  claim if (old @held).size < 2 {
    result is none and @held == old @held + [ball]
  } else {
    result == (old @held)[0] and @held == [(old @held)[1], ball]
  }

  popped = if @next_out() is none { none } else { @release() }
  @held.push(ball)
  @entered = proof_only(@entered + [ball])
  popped
}

// Lets go of the oldest ball.
pub fn Mouth.release(edit self) -> Ball? {
  claim result == (old @held).first()
  claim if result is some(ball) { old @held == [ball] + @held } else { @held.is_empty() }

  if @held.is_empty() { return none }
  oldest = @held.remove(0)
  @left = proof_only(@left + [oldest])
  oldest
}
