// Which tab has which plain. This goes by the browser's locks, which still work when its storage is
// full, and which it takes back from a tab that has crashed.
import browser
import page

const turn_lock = "atlas"
const longest_wait_ms = 30_000

pub type Holder = nobody | this_tab | another_tab

// There's only one Turn at a time, among all the tabs. It lasts until it's dropped.
pub unique type Turn { ticket: Text } cleanup leave_queue(ticket)

// Another tab has opened the plain that this one had.
pub var is_ousted = false

var is_holding = false
var served: Text? = none

// This is none if the browser refuses, or another tab is stuck in its turn.
pub fn wait_for_turn() -> Turn? {
  turn = Turn { ticket: page.uuid() }
  queue_up(turn.ticket)
  await until @served == turn.ticket or not queue_up.running_for(turn.ticket)
  if @served == turn.ticket { turn } else { none }
}

action queue_up(ticket: Text) {
  skip if running for ticket

  options = LockOptions(signal: AbortSignal.timeout(longest_wait_ms))
  _ = await navigator.locks.request(turn_lock, options, _ => {
    @served = ticket
    await until false
  }) catch _ {}
}

fn leave_queue(ticket: Text) { queue_up.stop_for(ticket) }

// It takes a turn to ask, since this tab knows itself as the one that has the turn's lock.
pub fn Turn.holder_of(self, number: Size) -> Holder? {
  locks = try (await navigator.locks.query() catch _ { return none }).held
  holder = locks.first_where(lock => lock.name == lock_of(number)) else return :nobody
  is_ours = locks.any(lock => lock.name == turn_lock and lock.client_id == holder.client_id)
  if is_ours { :this_tab } else { :another_tab }
}

// Takes a plain from any tab that has it, and lets go of the last.
pub fn take_over(number: Size) {
  let_go()
  hold(number)
  await until @is_holding or not hold.running
}

pub fn let_go() {
  hold.stop()
  (@is_holding, @is_ousted) = (false, false)
}

pub fn give_way() { @is_ousted = true }

action hold(number: Size) {
  restart if running

  _ = await navigator.locks.request(lock_of(number), LockOptions(steal: true), _ => {
    @is_holding = true
    await until false
  }) catch _ {}

  give_way()
}

fn lock_of(number: Size) -> Text { "plain {number}" }
