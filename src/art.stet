// What everything looks like. In a sprite, each letter is a pixel of that `ink`.
//
// With 16 colors, nearby shades become one. art.tests checks those that have to stay apart.
import extra/tui { Color }
import ./ball { Ball }
import ./park { Shape }
import ./rival { Breed }

pub type Sprite = List<Text>

pub const grass: [Color; 2] = [:rgb(38, 118, 44), :rgb(44, 128, 46)]
pub const gingham: [Color; 2] = [:rgb(160, 35, 40), :rgb(185, 75, 80)]
pub const blanket_hem: Color = :rgb(235, 215, 190)
pub const fence: Color = :rgb(160, 125, 85)
pub const gold: Color = :rgb(205, 155, 50)

// For what's drawn only to guide the player: the dots of her aim, the streaks and the map's ground.
pub const guide: Color = :rgb(140, 210, 190)

// A `#` has no ink. It takes the color of the dog's coat, or of the ball.
pub table ink(letter: u8) -> Color? {
  'k'  => :rgb(25, 22, 22)
  'e'  => :rgb(110, 80, 30)
  'b'  => :rgb(175, 120, 65)
  'd'  => :rgb(22, 44, 30)  // Any greener, and 16 colors would make it the same as the grass.
  'g'  => :rgb(20, 90, 45)
  'l'  => :rgb(95, 170, 70)
  's'  => :rgb(150, 152, 160)
  'a'  => :rgb(50, 125, 215)
  'c'  => :rgb(160, 215, 255)
  'f'  => :rgb(240, 195, 160)
  else => none
}

pub table coat(breed: Breed) -> Color {
  :terrier   => :rgb(200, 205, 215)
  :poodle    => :rgb(185, 150, 240)
  :dachshund => :rgb(225, 95, 40)
}

pub table ball_color(ball: Ball) -> Color {
  :tennis   => :rgb(230, 255, 40)
  :sponge   => :rgb(255, 125, 205)
  :football => :rgb(255, 255, 255)
}

// How a ball appears in a line of text.
pub table symbol(ball: Ball) -> Str {
  :tennis   => "●"
  :sponge   => "✚"
  :football => "◆"
}

// A football's panels swap as it turns over.
pub table ball_sprite(ball: Ball, is_turned: Bool) -> Sprite {
  :tennis   | _     => ["##", "##"]
  :sponge   | _     => [" # ", "###", " # "]
  :football | false => ["#k#", "###", "k#k"]
  :football | true  => ["k#k", "###", "#k#"]
}

pub type Pose = stretched | gathered | sitting | lying

// Dogs are drawn facing east.
pub fn dog(pose: Pose) -> Sprite {
  match pose {
    :stretched => [
      "    e#  ",
      "#   e##k",
      " #####  ",
      " #####  ",
      "#     # ",
    ]
    :gathered => [
      "    e#  ",
      " #  e##k",
      " #####  ",
      " #####  ",
      "  # #   ",
    ]
    :sitting => [
      "    e#  ",
      "    e##k",
      "   ###  ",
      "# ####  ",
      " ### #  ",
    ]
    :lying => [
      "        ",
      "        ",
      "        ",
      "  ##e#  ",
      "####e##k",
    ]
  }
}

pub const owner: Sprite = [
  " eee ",
  " fff ",
  " fff ",
  "aaaaa",
  "faaaf",
  " aaa ",
  " k k ",
  " k k ",
]

// Each has a pixel for just the spots that the obstacle covers.
pub fn obstacle(shape: Shape) -> Sprite {
  match shape {
    :tree => [
      "  ddddd  ",
      " dgllggd ",
      "dgllgggdd",
      "dglggglgd",
      "dgggglggd",
      "dglggggdd",
      "ddgggdgdd",
      " ddddddd ",
      "  deeed  ",
    ]
    :fountain => [
      "    sssss    ",
      "  ssaaaaass  ",
      " saaaacaaaas ",
      "ssaacaaacaass",
      "saaaaacaaaaas",
      "saacacscacaas",
      "saaaaacaaaaas",
      "ssaacaaacaass",
      " saaaacaaaas ",
      "  ssaaaaass  ",
      "    sssss    ",
    ]
    :hedge => [
      "ddd", "dgd", "dlg", "ggd", "dgd", "gld", "dgg", "dgd", "dlg", "ggd", "gld", "dgd", "ddd",
    ]
    :bench => [
      "ebbbbbbbbbe",
      "eeeeeeeeeee",
      "ebbbbbbbbbe",
    ]
  }
}
