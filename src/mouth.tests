test "two balls fit, and each one after that pops the oldest" {
  var mouth = Mouth.new()
  expect mouth.grab(:tennis) is none and mouth.next_out() is none
  expect mouth.grab(:sponge) is none and mouth.next_out() == :tennis
  expect mouth.grab(:football) == :tennis
  expect mouth.grab(:tennis) == :sponge
  expect mouth.held == [:football, :tennis]
}

test "balls come out in the order they went in" (balls: List<Ball>) {
  var mouth = Mouth.new(), out = List<Ball>()
  for ball in balls {
    if mouth.grab(ball) is some(popped) { out.push(popped) }
    expect mouth.held.size <= 2
  }

  while mouth.release() is some(released) { out.push(released) }
  expect out == balls
}
