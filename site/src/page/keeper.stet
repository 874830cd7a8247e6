// Keeps the open plain saved, and moves from one plain to another.
import router
import storage
import tab
import widgets/dialog
import widgets/toasts
import ../catalog { Catalog, Entry }
import ../rules/total
import ../shelf { Trouble }
import ../tabs
import ./display
import ./session

const saving_period = 5s

// A tab that's reloaded goes back to its own plain, and not to one that a later tab has opened.
const reload_key = "open-plain"

pub type Chore = open_last | save_if_needed | start_new | move_to(Size) | duplicate(Size)

// The open plain's number. It has none until its first save, which it plays without if it must.
pub var open_number: Size? = none

pub var catalog = Catalog()
live other_tabs = storage.watch(shelf.catalog_key, on.outside_change: relist())

// Why the latest save failed. A tab that has been ousted has nothing to save.
pub live trouble = if tabs.is_ousted { none } else { @failure }

var failure: Trouble? = none
var is_saving = false

// This is only for the atlas, which reads the open plain's save again whenever it changes.
pub var saves_tried: Size = 0

pub fn is_open(number: Size) -> Bool { number == @open_number and not tabs.is_ousted }

pub fn open_name() -> Text {
  number = @open_number else @catalog.next_number()
  (@catalog.entry(number) else Entry { number }).name()
}

// Chores take turns, so the open plain can't change while it's being saved.
pub action attend(chore: Chore) {
  queue if running

  match chore {
    :open_last => await open_last()
    :save_if_needed => await save_if_needed()
    :start_new => await session.hold_still(() => await start_new())
    :move_to(number) => await session.hold_still(() => await move_to(number))
    :duplicate(number) => await duplicate(number)
  }
}

pub action rename(number: Size, typed: Text) {
  queue if running

  await shelf.rename(number, typed) catch why { refuse("The name can't be changed.", why) }
  relist()
}

// This isn't a chore, so that the open plain goes on being saved while it waits for an answer.
pub action delete(entry: Entry) {
  queue if running

  detail = "Its channels and its hippos will be gone for good."
  if await dialog.confirm(
    "Delete {entry.name()}?",
    detail,
    accept: "Delete",
    is_destructive: true,
  ) {
    await shelf.delete(entry.number) catch why { refuse("{entry.name()} can't be deleted.", why) }
    relist()
  }
}

pub action relist() {
  restart if running

  @catalog = await shelf.list() catch _ { return }
}

task begin {
  await until display.gpu_state == :ready
  attend(:open_last)
}

task save_often {
  restart on session.pace, tab.visible

  loop {
    attend(:save_if_needed)
    await sleep(saving_period)
    await until not attend.running
  }
}

task guard_plain {
  run while @is_saving or @trouble is not none

  await router.ask_before_leaving("Leave this floodplain? It hasn't been saved.")
}

// A save is needed if the plain has changed, or its last save failed or has gone. The browser can
// clear its storage at any time, and doesn't say, so this always looks.
fn save_if_needed() {
  is_lost = @open_number is some(number) and not await shelf.has(number)
  if tabs.is_ousted { return }
  if is_lost or session.has_changed or @failure is not none { _ = await save_regardless() }
  if is_lost { relist() }
}

// Saves the plain whether or not it has changed. It returns the bytes, even if the shelf refused
// them.
fn save_regardless() -> List<u8>? {
  @is_saving = true
  taken = await session.take_snapshot()
  if taken is some(saved) { await put_on_shelf(saved) }
  @is_saving = false
  @saves_tried = total.add(@saves_tried, 1)
  taken
}

// A plain that has no number yet gets one here. This sets or clears `failure`.
fn put_on_shelf(saved: [u8]) {
  @failure = {
    match @open_number {
      some(number) => await shelf.replace(number, saved)
      none => set_open_number(await shelf.add_open(saved))
    }

    none
  } catch why {
    why
  }
}

fn open_last() {
  var listed = await shelf.list() catch _ { Catalog() }
  @catalog = listed
  own = if Storage.get(:tab, reload_key)?.to_int() is some(number) { Size.of(number) } else { none }
  for last in [listed.last_open, own] {
    if last is some(number) { listed.put_first(number) }
  }

  entries = listed.entries
  for at, entry in entries {
    await open(entry.number) catch _ {
      if at == 0 {
        warn("The last plain that was open, {entry.name()}, is damaged.")
      }

      continue
    }

    return
  }

  await open_new(if entries.is_empty() { 1 } else { fresh_seed() })
}

fn open(number: Size) fails Trouble {
  session.reopen(await shelf.open(number))
  set_open_number(number)
}

// This tab has that plain from now on, and after a reload.
fn set_open_number(number: Size) {
  (@open_number, @failure) = (number, none)
  _ = Storage.set(:tab, reload_key, "{number}")
  relist()
}

// An ousted tab takes its plain back by moving to it.
fn move_to(number: Size) {
  if is_open(number) { return }
  await save_if_needed()
  if await may_leave() {
    await open(number) catch why { refuse("That plain can't be opened.", why) }
  }
}

// The open plain is copied as it is now, and any other as it was put away.
fn duplicate(number: Size) {
  latest = if is_open(number) { await save_regardless() } else { none }
  twin = {
    if latest is some(saved) { await shelf.add_twin(saved) } else { await shelf.copy_plain(number) }
  } catch why {
    return refuse("It can't be copied.", why)
  }

  toasts.show("The copy is {Entry { number: twin }.name()}, at the end of the atlas.")
  relist()
}

fn start_new() {
  await save_if_needed()
  if (await shelf.list() catch _ { Catalog() }).is_full() {
    return refuse("There's no room for a new floodplain.", :full)
  }

  if await may_leave() { await open_new(fresh_seed()) }
}

fn open_new(seed: u32) {
  session.begin(seed)
  tabs.let_go()
  (@open_number, @failure) = (none, none)
  await save_if_needed()
}

fn fresh_seed() -> u32 { u32(2 + Random.below(1_000_000_000)) }

fn may_leave() -> Bool {
  why = @trouble else return true
  detail = "{why.reason} Whatever has happened here since it was last saved will be lost."
  await dialog.confirm(
    "Leave this floodplain unsaved?",
    detail,
    accept: "Leave",
    is_destructive: true,
  )
}

fn refuse(what: Str, why: Trouble) { toasts.show("{what} {why.reason}", kind: :error) }

fn warn(text: Str) { toasts.show(text, kind: :warning, duration: 0s) }
