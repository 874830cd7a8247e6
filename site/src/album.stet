// The ground as it was on earlier mornings, for the map to look back through.
import bytes { Bytes }
import ./rules/grid { cell_count }
import ./rules/landscape { Height }

const most_pages = 64

pub data Page { day: Size, bed: List<Height> } where bed.size == cell_count

// There's a page for every `interval` days. When the album fills, every other page is dropped, so
// it always reaches back to the first day.
pub type Album { pages: List<Page> = [], interval: Size = 1 }
  claim @pages.size <= most_pages

pub Album is Bytes

pub fn Album.new() -> Album { Album {} }

pub fn Album.record(edit self, day: Size, bed: [Height]) {
  require bed.size == cell_count

  if day < @pages.size * @interval { return }
  if @pages.size == most_pages {
    @pages = List.filled_by(most_pages / 2, k => @pages[k * 2])
    @interval *= 2
  }

  @pages.push(Page { day, bed })
}

// The latest page that's no later than this day.
pub fn Album.page(self, day: Int) -> read Page? { @pages.last_where(page => page.day <= day) }
