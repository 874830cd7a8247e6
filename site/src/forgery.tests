// A save read with none of its rules, so that a test can change it as no page would.
import bytes { Bytes, Unknown }
import ./rules/calendar { Calendar }
import ./rules/fixtures { at }
import ./rules/hippo { Activity, Move }
import ./rules/trail { Mark }

pub data LooseTrail { marks: List<Mark> }
pub data LooseHippo { activity: Activity, trail: LooseTrail, move: Move, belly: Int, rest: Unknown }
pub data LoosePasture { eaten: Int, dropped: Int, rest: Unknown }
pub data LooseTerrain { level: Int, bed: List<Int>, rest: Unknown }

pub data LooseWetland {
  now: Calendar,
  hippos: List<LooseHippo>,
  pasture: LoosePasture,
  terrain: LooseTerrain,
  rest: Unknown,
}

data LooseSave is Bytes { wetland: LooseWetland, rest: Unknown }

pub fn forged(saved: [u8], change: fn(edit LooseWetland)) -> List<u8> {
  var loose = bytes.try_decode<LooseSave>(saved) else panic("it isn't a save")
  change(edit loose.wetland)
  bytes.encode(loose)
}

pub fn with_hippo_resting_on_land(saved: [u8]) -> List<u8> {
  forged(saved, (edit wetland) => {
    edit hippo = wetland.hippos[0]
    hippo.activity = :resting
    hippo.trail.marks = [Mark { cell: at(90, 10), time: 0 }]
    hippo.move = Move { gait: :standing, from: at(90, 10), ticks: 1, ticks_left: 1 }
  })
}

pub fn with_a_gram_more_eaten(saved: [u8]) -> List<u8> {
  forged(saved, (edit wetland) => wetland.pasture.eaten += 1)
}

pub fn damaged_three_ways(saved: [u8]) -> List<List<u8>> {
  [saved[..saved.size / 2], with_hippo_resting_on_land(saved), with_a_gram_more_eaten(saved)]
}

data OldTerrain { rest: Unknown }
OldTerrain is Bytes { removed = ["mud", "is_silted"] }
data OldWetland { now: Calendar, terrain: OldTerrain, rest: Unknown }
data OldSave is Bytes { seed: u32, wetland: OldWetland, rest: Unknown }

// The save as the page wrote it before there was silting.
pub fn without_mud(saved: [u8]) -> List<u8> {
  bytes.encode(bytes.try_decode<OldSave>(saved) else panic("it isn't a save"))
}
