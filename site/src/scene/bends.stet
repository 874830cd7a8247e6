// Hippos step in eight directions, so their paths are made of straight lines. The picture bends the
// whole grid a little, which turns those into curves. A "place" is on the grid, and "at" is in the
// picture. Both are measured in cells.
import shading { Vec2, direction, sin }
import ../rules/grid { Cell }
import ../rules/landscape

// A wave that slides each point along the wave's own crest. That leaves the point's phase as it
// was, so it can be undone exactly.
data Bend { heading: Vec2, frequency: F32, reach: F32 }

const bends: [Bend; _] = [
  Bend { heading: direction(0.2), frequency: 0.43, reach: 0.75 },
  Bend { heading: direction(1.7), frequency: 0.47, reach: 0.7 },
  Bend { heading: direction(0.9), frequency: 0.33, reach: 0.75 },
  Bend { heading: direction(2.5), frequency: 0.37, reach: 0.7 },
]

fn Bend.slide(self, point: Vec2) -> Vec2 {
  @heading.perpendicular() * (sin(point.dot(@heading) * @frequency) * @reach)
}

pub fn to_picture(place: Vec2) -> Vec2 {
  var at = place
  for bend in reverse bends { at -= bend.slide(at) }
  at
}

pub fn to_grid(at: Vec2) -> Vec2 {
  var place = at
  for bend in bends { place += bend.slide(place) }
  place
}

pub fn middle_of(cell: Cell) -> Vec2 { to_picture(landscape.center_of(cell)) }

pub fn cell_at(at: Vec2) -> Cell { landscape.cell_under(to_grid(at)) }
