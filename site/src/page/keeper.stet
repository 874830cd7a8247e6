// Keeps the open plain saved, and moves from one plain to another.
import router
import tab
import widgets/dialog
import widgets/toasts
import ../catalog { Catalog, Entry }
import ../shelf { Trouble }
import ./session

const saving_period = 5s

pub type Chore = open_last | save | start_new

// The open plain's number. It has none until its first save, which it plays without if it must.
pub var open_number: Size? = none

// Why the latest save failed.
pub var trouble: Trouble? = none

var is_saving = false

// Chores take turns, so the open plain can't change while it's being saved.
pub action attend(chore: Chore) {
  queue if running

  match chore {
    :open_last => await open_last()
    :save => await save()
    :start_new => await session.hold_still(() => await start_new())
  }
}

task begin {
  await until session.gpu_state == :ready
  attend(:open_last)
}

task save_often {
  restart on session.pace, tab.visible

  attend(:save)
  loop {
    await sleep(saving_period)
    if not attend.running { attend(:save) }
  }
}

task guard_plain {
  run while @is_saving or @trouble is not none

  await router.ask_before_leaving("Leave this floodplain? It hasn't been saved.")
}

fn save() {
  if not session.has_changed and @trouble is none { return }
  @is_saving = true
  if await session.take_save() is some(saved) { await store(saved) }
  @is_saving = false
}

fn store(saved: [u8]) {
  @trouble = {
    if @open_number is some(number) {
      await shelf.replace(number, saved)
    } else {
      number = await shelf.add(saved)
      @open_number = number
      await shelf.put_first(number)
    }

    none
  } catch failure {
    failure
  }
}

fn open_last() {
  entries = (await shelf.list() catch _ { Catalog() }).entries
  for at, entry in entries {
    await open(entry.number) catch _ {
      if at == 0 {
        warn("The last plain that was open, {entry.name()}, is damaged.")
      }

      continue
    }

    return
  }

  await open_new(if entries.is_empty() { 1 } else { fresh_seed() })
}

fn open(number: Size) fails Trouble {
  session.reopen(await shelf.open(number))
  (@open_number, @trouble) = (number, none)
}

fn start_new() {
  await save()
  if (await shelf.list() catch _ { Catalog() }).is_full() { return refuse(:full) }
  if await may_leave() { await open_new(fresh_seed()) }
}

fn open_new(seed: u32) {
  session.begin(seed)
  (@open_number, @trouble) = (none, none)
  await save()
}

fn fresh_seed() -> u32 { u32(2 + Random.below(1_000_000_000)) }

fn may_leave() -> Bool {
  failure = @trouble else return true
  detail = "{failure.reason} Whatever has happened here since it was last saved will be lost."
  await dialog.confirm(
    "Leave this floodplain unsaved?",
    detail,
    accept: "Leave",
    is_destructive: true,
  )
}

fn refuse(why: Trouble) { toasts.show(why.reason, kind: :error) }

fn warn(text: Str) { toasts.show(text, kind: :warning, duration: 0s) }
