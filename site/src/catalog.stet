// The names of the plains in the atlas, and their order. Their saves are kept apart from this, so
// losing it loses no plain.
import bytes { Bytes }
import unicode
import ./rules/total

pub const most_plains = 12
pub const longest_name = 40

pub type Name = Text where it.char_count() <= longest_name, "A name can have up to 40 characters."

// A plain keeps its number for good. It has no `given_name` until it's renamed.
pub data Entry { key number: Size, given_name: Name? = none }

pub fn Entry.name(self) -> Text { @given_name else "Floodplain {@number}" }

// The most recently opened plain is first. `issued` is the highest number that's been given out.
// `last_open` is the first plain too, unless another tab has gone on playing an earlier one.
pub type Catalog {
  pub readonly entries: List<Entry> = [],
  issued: Size = 0,
  pub last_open: Size? = none,
}
  claim every entry in @entries { entry.number <= @issued }
  // allow(slow-guard): there are only a dozen.
  claim every later in 0..@entries.size {
    every earlier in 0..later { @entries[earlier].number != @entries[later].number }
  }

pub Catalog is Bytes { is_saved = true }

pub fn Catalog.new() -> Catalog { Catalog {} }

pub fn Catalog.has(self, number: Size) -> Bool { @entries.any(entry => entry.number == number) }

pub fn Catalog.entry(self, number: Size) -> Entry? {
  @entries.first_where(entry => entry.number == number)
}

pub fn Catalog.is_full(self) -> Bool { @entries.size >= most_plains }

pub fn Catalog.next_number(self) -> Size { total.add(@issued, 1) }

// Lists just the plains that have saves, whatever was listed before.
pub fn Catalog.match_saves(edit self, numbers: [Size]) {
  claim every number: Size { @has(number) == numbers.has(number) }
  claim every entry in old @entries {
    if numbers.has(entry.number) { @entries.has(entry) }
  }

  @entries.retain(entry => numbers.has(entry.number))
  for number in numbers {
    if not @has(number) {
      @issued = max(@issued, number)
      @entries.push(Entry { number })
    }
  }
}

// The new plain goes last, since it hasn't been opened. This is none if there's no room.
pub fn Catalog.add(edit self) -> Size? {
  claim (result is none) == (old @entries.size >= 12)
  claim match result {
    some(number) => not (old self).has(number) and @entries == old @entries + [Entry { number }]
    none => identical(self, old self)
  }

  if @is_full() { return none }
  @issued = @next_number()
  @entries.push(Entry { number: @issued })
  @issued
}

pub fn Catalog.put_first(edit self, number: Size) {
  claim is_permutation(@entries, old @entries)
  claim if (old self).has(number) { @entries[0].number == number }

  at = @entries.find_where(entry => entry.number == number) else return
  @entries.insert(0, @entries.remove(at))
}

// A name that's blank, or too long, changes nothing.
pub fn Catalog.rename(edit self, number: Size, typed: Str) {
  claim @entries.size == old @entries.size and every i, was in old @entries {
    @entries[i].number == was.number and (was.number == number or @entries[i] == was)
  }

  if typed.chars.all(char => char.is_space() or unicode.is_default_ignorable(char)) { return }
  name = Name.of(unicode.trim(typed)) else return
  at = @entries.find_where(entry => entry.number == number) else return
  @entries[at].given_name = name
}
