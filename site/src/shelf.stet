// The browser's storage, which has a file for each plain's save, and one for the catalog. A file is
// written whole or not at all, and no write touches two plains. Tabs take turns at it.
import bytes
import ./catalog { Catalog }
import ./glimpse { Glimpse }
import ./helper
import ./save { Save }
import ./tabs { Turn }

pub const catalog_key = "catalog"
const plains_folder = "plains/"

pub table Trouble | reason: Str {
  refused         | "The browser's storage is full, or it won't let this page use it."
  full            | "The atlas is full. It holds 12 plains, so delete one first."
  damaged         | "Its save is damaged."
  gone            | "It has been deleted."
  taken           | "It's open in another tab."
}

// The save that was last opened or replaced, which needn't be decoded to see that it's sound.
var known_sound: List<u8>? = none

// The catalog doesn't yet have this tab's plain as the most recently opened.
var is_newly_open = false

pub fn list() -> Catalog fails Trouble {
  _turn = await take_turn()
  await read_catalog()
}

// This is false if the browser won't say.
pub fn has(number: Size) -> Bool { await Storage.get_file(key_of(number)) is :found(_) }

// A dozen old plains would hold up the page's thread, so this decodes off it if it can.
pub fn glimpse(number: Size) -> Glimpse fails Trouble {
  saved = await fetch(number)
  await helper.run(() => Glimpse.of(saved)) else fail Trouble.damaged
}

fn fetch(number: Size) -> List<u8> fails Trouble {
  _turn = await take_turn()
  await read(number)
}

// The plain is this tab's from now on. No other can save it between the reading and the taking.
pub fn open(number: Size) -> Save fails Trouble {
  _turn = await take_turn()
  saved = await read(number)
  save = Save.from_bytes(saved) else fail Trouble.damaged
  await take_up(number, saved)
  save
}

// Gives a new plain its place, as the one that this tab has open, and returns its number.
pub fn add_open(saved: [u8]) -> Size fails Trouble {
  turn = await take_turn()
  number = await add(turn, saved)
  await take_up(number, saved)
  number
}

// This never overwrites another tab's work, or a damaged save, even one of the plain that's open.
pub fn replace(number: Size, saved: [u8]) fails Trouble {
  turn = await take_turn()
  holder = await turn.holder_of(number) else fail Trouble.refused
  if holder != :this_tab {
    tabs.give_way()
    fail Trouble.taken
  }

  // No tab can delete an open plain, so if its save has gone, the browser has cleared its storage.
  earlier = await read(number) catch :gone { copy saved }
  if earlier != @known_sound and Save.from_bytes(earlier) is none { fail Trouble.damaged }
  await write(key_of(number), saved)
  @known_sound = saved
  await record_last_open(number)
}

// Adds a plain that stays put away, and returns its number.
pub fn add_twin(saved: [u8]) -> Size fails Trouble {
  turn = await take_turn()
  await add(turn, saved)
}

pub fn copy_plain(number: Size) -> Size fails Trouble {
  saved = await fetch(number)
  if Save.from_bytes(saved) is none { fail Trouble.damaged }
  await add_twin(saved)
}

pub fn rename(number: Size, typed: Str) fails Trouble {
  _turn = await take_turn()
  var catalog = await read_catalog()
  catalog.rename(number, typed)
  await write(catalog_key, bytes.encode(catalog))
}

// This refuses a plain that any tab has open.
pub fn delete(number: Size) fails Trouble {
  turn = await take_turn()
  holder = await turn.holder_of(number) else fail Trouble.refused
  if holder != :nobody { fail Trouble.taken }
  if not await Storage.set_file(key_of(number), none) { fail Trouble.refused }

  // It has left the atlas with its save. This only tidies up, and lets the other tabs know.
  await write(catalog_key, bytes.encode(await read_catalog())) catch _ {}
}

fn take_turn() -> Turn fails Trouble { await tabs.wait_for_turn() else fail Trouble.refused }

fn add(turn: Turn, saved: [u8]) -> Size fails Trouble {
  var catalog = await read_catalog()
  var number = catalog.add() else fail Trouble.full

  // If the storage has just been cleared, a plain that's open is about to be saved under its
  // number.
  while (await turn.holder_of(number) else fail Trouble.refused) != :nobody {
    number = catalog.add() else fail Trouble.full
  }

  await write(key_of(number), saved)

  // The plain is safe by now, and is listed even if this fails.
  await write(catalog_key, bytes.encode(catalog)) catch _ {}
  number
}

fn take_up(number: Size, saved: [u8]) {
  (@known_sound, @is_newly_open) = (saved, true)
  await tabs.take_over(number)
  await record_last_open(number)
}

// Tells the catalog which plain a new tab should open, and puts it first if it's newly open. A
// plain opens even if the storage is too full for that. Its next save tries again.
fn record_last_open(number: Size) {
  earlier = await read_catalog() catch _ { return }
  var catalog = copy earlier
  if @is_newly_open { catalog.put_first(number) }
  catalog.last_open = number
  if catalog != earlier {
    await write(catalog_key, bytes.encode(catalog)) catch _ { return }
  }

  @is_newly_open = false
}

fn read_catalog() -> Catalog fails Trouble {
  saves = await Storage.files(plains_folder) else fail Trouble.refused
  var catalog = match await Storage.get_file(catalog_key) {
    :found(file) => bytes.try_decode<Catalog>(await Files.read_bytes(file) else []) else Catalog()
    :missing => Catalog()
    :failed(_) => fail Trouble.refused
  }

  catalog.match_saves(saves.filter_map(((key, _)) => number_in(key)))
  catalog
}

fn read(number: Size) -> List<u8> fails Trouble {
  match await Storage.get_file(key_of(number)) {
    :found(file) => await Files.read_bytes(file) else fail Trouble.damaged
    :missing => fail Trouble.gone
    :failed(_) => fail Trouble.damaged
  }
}

fn write(key: Str, contents: [u8]) fails Trouble {
  claim before Storage.set_file(written, file) { written == key and file is not none }

  file = Files.from_bytes(key, "application/octet-stream", contents)
  if not await Storage.set_file(key, file) { fail Trouble.refused }
}

fn key_of(number: Size) -> Text { "{plains_folder}{number}" }

fn number_in(key: Str) -> Size? { Size.of(try (try key.strip_prefix(plains_folder)).to_int()) }
