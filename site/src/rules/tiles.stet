// The tiles that a town's map is written in, and what it's like to ride from one to the next.

pub type Ground = road | pavement | cobbles | grass | platform | strip

pub table Tile | symbol: u8 | ground: Ground {
  road         | '.'        | :road
  lane         | '-'        | :road
  avenue       | '|'        | :road
  car          | 'C'        | :road
  pavement     | ','        | :pavement
  bollard      | 'o'        | :pavement
  tree         | 'T'        | :pavement
  house        | '#'        | :pavement
  water        | '~'        | :pavement
  cobbles      | ':'        | :cobbles
  stall        | 'M'        | :cobbles
  grass        | ';'        | :grass
  hedge        | '%'        | :grass
  park_tree    | 'Y'        | :grass
  platform     | '='        | :platform
  door         | 'D'        | :platform
  bench        | 'B'        | :platform
  strip        | '!'        | :strip
}

pub fn Tile.from_symbol(symbol: u8) -> Tile? { Tile.all.first_where(tile => tile.symbol == symbol) }

pub fn Tile.is_wall(self) -> Bool { self is :house | :hedge | :water }

// How hard the front wheel is hit as it passes from one tile to another, where a curb is 1.
pub table roughness(from: Ground, to: Ground) -> F64 {
  :road  | :road    => 0.0
  :road  | _        => 1.0
  _      | :road    => 1.0
  :strip | :strip   => 0.0
  _      | :strip   => 1.4
  _      | :cobbles => 0.3
  _      | _        => 0.0
}

// A curb is wherever a road meets other ground.
pub spec fn is_curb(from: Ground, to: Ground) -> Bool { (from == :road) != (to == :road) }

pub spec fn is_bump(from: Ground, to: Ground) -> Bool {
  is_curb(from, to) or to == :cobbles or (to == :strip and from != :strip)
}

// Curbs, cobbles and the yellow strip are rough, and nothing else is.
claim every from: Ground {
  every to: Ground {
    if is_bump(from, to) { roughness(from, to) >= 0.3 } else { roughness(from, to) == 0.0 }
  }
}

claim every from: Ground {
  every to: Ground {
    if is_curb(from, to) { roughness(from, to) == 1.0 }
  }
}

claim every tile: Tile { Tile.from_symbol(tile.symbol) == tile }
