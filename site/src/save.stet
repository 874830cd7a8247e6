// All that's kept of a plain while it's put away.
import bytes { Bytes }
import ./album { Album }
import ./news { News }
import ./rules/wetland { Wetland }
import ./scene/figures { Figure }
import ./world { Pace }

// `figures`, `seconds` and `time_lapse` are only for the picture, so that a paused plain reopens
// looking as it did. `seed` plants the trees again.
pub data Save {
  seed: u32,
  wetland: Wetland,
  album: Album,
  news: News,
  figures: List<Figure>,
  seconds: F64,
  time_lapse: F32,
  pace: Pace,
} where figures.size <= wetland.hippos.size

Save is Bytes { is_saved = true }

pub fn Save.to_bytes(self) -> List<u8> {
  claim Save.from_bytes(result) is some(save) and identical(save, self)

  bytes.encode(self)
}

// This is none for a damaged save. Reading tests the claims on Wetland and on each of its parts, so
// whatever comes back keeps the hippos' rules.
pub fn Save.from_bytes(saved: [u8]) -> Save? { bytes.try_decode<Save>(saved) }
