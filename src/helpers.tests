import ./geometry { Point }

pub fn at(text: Str) -> Point { Point.read(text) else panic("a test's point is X,Y") }

// Reads a list such as "0,0 4,0 4,4".
pub fn points(text: Str) -> List<Point> { text.words().map(word => at(word)) }

// A point on a grid so small that generated lines often touch, overlap and cross.
pub data Near { x: Small, y: Small }
pub type Small = i32 where -3 <= it <= 3

pub fn Near.point(self) -> Point { Point { x: @x, y: @y } }
