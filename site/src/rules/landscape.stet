// The plain as it was before any hippo walked on it. It has a few lagoons, and no channels at all.
import shading { Vec2, noise, smoothstep, vec2 }
import ./dice { Dice }
import ./grid { Cell, cell_count }

// In millimeters above the average water level.
pub type Height = i16 where -2600 <= it <= 1500

// How hard a cell is to push through, from a lawn to a thicket. It isn't a u8, since a list of
// those with a `where` isn't known to read back from a save.
pub type Roughness = i8 where 0 <= it <= 100

// Lagoons and islands are both roughly round.
pub data Patch { center: Vec2, radius: F32 }

pub data Landscape {
  heights: List<Height>,
  roughness: List<Roughness>,
  lagoons: List<Patch> = [],
  islands: List<Patch> = [],
} where heights.size == cell_count and roughness.size == cell_count

const island_count = 17

// The first lagoon is near the middle, where even a narrow window shows it.
const lagoon_sites: List<Patch> = [
  Patch { center: vec2(79, 55), radius: 10.5 },
  Patch { center: vec2(30, 33), radius: 7.5 },
  Patch { center: vec2(131, 36), radius: 7.5 },
]

pub fn Landscape.new(seed: u32) -> Landscape {
  var dice = Dice(seed)
  shift = vec2(dice.between(0, 500), dice.between(0, 500))
  lagoons = place_lagoons(edit dice)
  islands = place_islands(lagoons, edit dice)
  Landscape {
    heights: List.filled_by(
      cell_count,
      cell => height_at(center_of(cell), shift, lagoons, islands),
    ),
    roughness: List.filled_by(cell_count, cell => roughness_at(center_of(cell), shift, islands)),
    lagoons,
    islands,
  }
}

// This goes from 0 beside a lagoon to 1 at a short walk from any.
pub fn Landscape.remoteness(self, cell: Cell) -> F32 {
  smoothstep(0.3, 2.8, radii_from(@lagoons, center_of(cell)))
}

// Where this many hippos begin, a body's length apart, from the deepest water outward.
pub fn Landscape.starting_places(self, count: Size) -> List<Cell> {
  var places = List<Cell>()
  for cell in grid.all_cells()
      .filter(cell => @heights[cell] < 0)
      .sorted_by(cell => @heights[cell]) {
    is_apart = places.all(other => grid.distance_squared(cell, other) >= 10)
    if is_apart and places.size < count { places.push(cell) }
  }

  places
}

pub fn center_of(cell: Cell) -> Vec2 { vec2(F32(grid.column(cell)), F32(grid.row(cell))) + 0.5 }

// Past an edge, this is the nearest cell inside.
pub fn cell_under(at: Vec2) -> Cell {
  at.y.to_int_clamped(0, grid.rows - 1) * grid.columns + at.x.to_int_clamped(0, grid.columns - 1)
}

fn place_lagoons(edit dice: Dice) -> List<Patch> {
  var lagoons = List<Patch>()
  for site in lagoon_sites {
    y = if dice.below(2) == 0 { site.center.y } else { F32(grid.rows) - site.center.y }
    center = vec2(site.center.x + dice.between(-4, 4), y + dice.between(-4, 4))
    lagoons.push(Patch { center, radius: site.radius })
  }

  lagoons
}

// Islands are old termite mounds with trees on them, which paths have to go round.
fn place_islands(lagoons: [Patch], edit dice: Dice) -> List<Patch> {
  var islands = List<Patch>()
  for _ in 0..200 {
    center = vec2(dice.between(0, F32(grid.columns)), dice.between(0, F32(grid.rows)))
    island = Patch { center, radius: 2.2 + dice.fraction().powi(2) * 4 }
    has_room =
      lagoons.all(other => gap(island, other) > 7) and islands.all(other => gap(island, other) > 11)
    if has_room and islands.size < island_count { islands.push(island) }
  }

  islands
}

fn gap(a: Patch, b: Patch) -> F32 { (a.center - b.center).length() - a.radius - b.radius }

// This is 0 in the middle of the nearest patch, and 1 on its rim.
fn radii_from(patches: [Patch], at: Vec2) -> F32 {
  var nearest: F32 = 99
  for patch in patches {
    nearest = min(nearest, (at - patch.center).length() / patch.radius)
  }

  nearest
}

fn height_at(at: Vec2, shift: Vec2, lagoons: [Patch], islands: [Patch]) -> Height {
  bays = (vec2(noise(at * 0.1 + shift), noise(at * 0.1 - shift)) - 0.5) * 11
  from_lagoon = radii_from(lagoons, at + bays)
  plain = 260 + noise(at * 0.045 + shift) * 260 * smoothstep(1, 3, from_lagoon)
  mound = smoothstep(1.5, 0.2, radii_from(islands, at + bays * 0.2)) * 800
  hollow = smoothstep(1.15, 0.45, from_lagoon) * 2700
  Height((plain + mound - hollow).to_int_clamped(-2600, 1500))
}

// Paths wind between the rough patches, so these give the channels their bends.
fn roughness_at(at: Vec2, shift: Vec2, islands: [Patch]) -> Roughness {
  turned = at.rotate(vec2(0.8, 0.6)) + shift
  tussocks = smoothstep(
    0,
    0.17,
    min((noise(turned * 0.09) - 0.5).abs(), (noise(at * 0.11 - shift) - 0.5).abs()),
  ) * 60
  thicket = smoothstep(1.6, 1, radii_from(islands, at)) * 100
  Roughness((tussocks + thicket).to_int_clamped(0, 100))
}
