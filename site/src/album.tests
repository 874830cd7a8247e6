fn level_bed(height: Int) -> List<Height> { List.filled(cell_count, Height(height)) }

fn album_of(days: Int) -> Album {
  var album = Album()
  for day in 0..days {
    // Only the first of a day's pictures is kept.
    album.record(day, level_bed(day))
    album.record(day, level_bed(-1))
  }

  album
}

expect album_of(0).page(3) is none
expect album_of(10).page(7) == Page { day: 7, bed: level_bed(7) }

test "a full album is thinned evenly, and keeps its first page" {
  album = album_of(200)
  expect album.pages.map(page => page.day) == List.filled_by(50, k => k * 4)
  expect album.page(103) == Page { day: 100, bed: level_bed(100) }
}
