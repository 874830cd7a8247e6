// The hippo that the viewer has chosen to follow.
import shading { Vec2, srgb }
import ./rules/hippo { Hippo }
import ./rules/terrain { swimming_depth }
import ./rules/wetland { Wetland }
import ./scene/bends { middle_of }
import ./scene/figures { Figure }
import ./scene/rings { Ring }

const names: List<Text> = [
  "Huberta", "Mopane", "Marula", "Thabo", "Naledi", "Pula", "Kubu", "Sedge", "Tumelo", "Lotus",
  "Boteti", "Amara", "Puddle", "Chobe", "Lesedi", "Barrel", "Kwando", "Zuri", "Mokoro", "Tamarind",
  "Savuti", "Dumpling", "Imani", "Baobab", "Khwai", "Moremi", "Pebble", "Tadpole", "Kiboko", "Fig",
  "Selinda", "Bubble", "Neo", "Jacana", "Pip", "Masego", "Ripple", "Tau", "Minnow", "Sprout",
]

const gold = srgb(0xffe28a)

// What the page says of a hippo. `times` has the ticks of night that are left, and of its way home,
// and is none unless it's out. `belly` is in grams.
pub data Portrait { name: Text, mother: Text?, doing: Text, times: (Size, Size)?, belly: Int }

pub fn Portrait.new(wetland: Wetland, number: Size) -> Portrait {
  require number < wetland.hippos.size

  hippo = wetland.hippos[number]
  is_out = hippo.activity is :foraging | :homeward
  Portrait {
    name: name_of(number),
    mother: wetland.mother_of(number).map(name_of),
    doing: describe(hippo, wetland.terrain.depth(hippo.cell())),
    times: if is_out { (wetland.now.night_left(), hippo.trail.return_time()) } else { none },
    belly: hippo.belly,
  }
}

pub fn name_of(number: Size) -> Text { names[number % names.size] }

fn describe(hippo: Hippo, depth: Int) -> Text {
  going = if depth >= swimming_depth { "Swimming" } else { "Walking" }
  match (hippo.activity, hippo.move.gait) {
    (:resting, _) => "Resting in {(F64(depth) / 1000.0).to_fixed(1)} m of water"
    (:wading, _) => "Looking for deeper water"
    (:homeward, _) => "{going} home"
    (:foraging, :walking) => "{going} out to graze"
    (:foraging, :grazing) => "Grazing"
    (:foraging, :standing) => "Sniffing the air"
  }
}

// The number of the hippo that a tap here was meant for, if any.
pub fn hippo_at(at: Vec2, figures: [Figure]) -> Size? {
  claim if result is some(number) { number < figures.size }

  nearest = try figures.min_by(figure => (figure.at() - at).length())
  if (nearest.at() - at).length() < 2.5 { figures.find(nearest) } else { none }
}

// A ring round the hippo, and a dotted line along the way that it remembers, to a ring at its home.
pub fn markers(hippo: Hippo, figure: Figure) -> List<Ring> {
  color = gold.with_alpha(0.9)
  var rings =
    hippo.trail.marks[1..].map(mark => Ring { at: middle_of(mark.cell), color, width: 0.16 })
  if not rings.is_empty() {
    rings.push(Ring { at: middle_of(hippo.trail.home()), color, radius: 0.6, width: 0.09 })
  }

  rings.push(Ring { at: figure.at(), color, radius: 2.8 * figure.size, width: 0.05 })
  rings
}
