fn catalog_of(count: Int) -> Catalog {
  var catalog = Catalog()
  for _ in 0..count { _ = catalog.add() }
  catalog
}

fn Catalog.names(self) -> List<Text> { @entries.map(entry => entry.name()) }

test "plains are numbered in turn, and listed as they were last opened" {
  var catalog = catalog_of(4)
  catalog.put_first(3)
  catalog.put_first(4)
  expect catalog.names() == ["Floodplain 4", "Floodplain 3", "Floodplain 1", "Floodplain 2"]
}

test "a full atlas has room once a plain has gone, and doesn't use its number again" {
  var catalog = catalog_of(12)
  expect catalog.add() is none

  catalog.match_saves(List.filled_by(11, k => k + 1))
  expect catalog.add() == 13 and catalog.add() is none
}

test "saves that aren't listed come back under their first names" {
  var catalog = Catalog()
  catalog.match_saves([2, 7])
  expect catalog.names() == ["Floodplain 2", "Floodplain 7"] and catalog.add() == 8
}

fn renamed(typed: Str) -> Text {
  var catalog = catalog_of(1)
  catalog.rename(1, "Oxbow")
  catalog.rename(1, typed)
  catalog.names()[0]
}

expect renamed(" Eastern lure\u{a0}") == "Eastern lure"
expect renamed("🦛".repeat(40)) == "🦛".repeat(40) and renamed("x".repeat(41)) == "Oxbow"
expect renamed(each("", "  ", "\u{3000}\t", "\u{200b}")) == "Oxbow"
