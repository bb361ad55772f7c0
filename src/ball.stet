// The kinds of ball. Two balls of one kind are alike in every way.

pub type Ball = tennis | sponge | football
