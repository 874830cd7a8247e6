// Events that are worth telling the viewer about.
import bytes { Bytes }
import ./companion { name_of }
import ./rules/grid { Cell }
import ./rules/wetland { Wetland }

// What has been told already. A pool that shrinks and fills again with the seasons is only news
// once.
pub type News { pools: List<Cell> = [], herd_size: Size }

pub News is Bytes

pub fn News.new(wetland: Wetland) -> News { News { herd_size: wetland.hippos.size } }

pub fn News.latest(edit self, wetland: Wetland) -> List<Text> {
  var lines = List<Text>()
  for pool in wetland.new_pools().filter(pool => not @pools.has(pool)) {
    @pools.push(pool)
    lines.push("A fork in the {region_of(pool)} has become a pool.")
  }

  for number in @herd_size..wetland.hippos.size {
    mother = wetland.mother_of(number) else continue
    lines.push("{name_of(mother)} has a calf, {name_of(number)}.")
  }

  @herd_size = wetland.hippos.size
  lines
}

const regions: List<List<Text>> = [
  ["northwest", "north", "northeast"],
  ["west", "middle", "east"],
  ["southwest", "south", "southeast"],
]

fn region_of(cell: Cell) -> Text {
  regions[grid.row(cell) * 3 / grid.rows][grid.column(cell) * 3 / grid.columns]
}
