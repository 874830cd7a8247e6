// The figures that the page shows about the wetland.
import ./calendar { Calendar }
import ./grid { cell_count }
import ./terrain { Terrain }
import ./wetland { Wetland }

// `channel_area` is in cells, which are a meter square. The nutrients are in whole kilograms.
pub data Census {
  now: Calendar = Calendar {},
  hippos: Int = 0,
  channel_area: Int = 0,
  new_pools: Int = 0,
  eaten: Int = 0,
  carried: Int = 0,
  dropped: Int = 0,
}

pub fn Census.new(wetland: Wetland) -> Census {
  claim result.eaten == result.carried + result.dropped

  // Each figure is within a kilogram of the truth.
  spec in_bellies = wetland.hippos.sum(hippo => hippo.belly)
  claim 0 <= wetland.pasture.eaten - result.eaten * 1000 < 1000
  claim 0 <= wetland.pasture.dropped - result.dropped * 1000 < 1000
  claim -1000 < in_bellies - result.carried * 1000 < 1000

  (terrain, pasture) = (wetland.terrain, wetland.pasture)

  // The odd grams of dung are rounded in with the bellies, so that the kilograms add up too.
  var carried = pasture.dropped % 1000
  for i, hippo in wetland.hippos {
    invariant carried + wetland.hippos[i..].sum(other => other.belly)
      == in_bellies + pasture.dropped % 1000

    carried += hippo.belly
  }

  Census {
    now: wetland.now,
    hippos: wetland.hippos.size,
    channel_area: flooded_by_feet(terrain),
    new_pools: wetland.new_pools().size,
    eaten: pasture.eaten / 1000,
    carried: carried / 1000,
    dropped: pasture.dropped / 1000,
  }
}

// The cells that are under water, and would be dry if no hippo had walked there.
fn flooded_by_feet(terrain: Terrain) -> Int {
  var count = 0
  for cell in 0..cell_count {
    if terrain.bed[cell] < terrain.level <= terrain.land.heights[cell] { count += 1 }
  }

  count
}
