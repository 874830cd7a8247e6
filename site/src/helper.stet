// Long work is done in a worker if it can be. A worker's script is a download of its own, which may
// fail or hang whenever another worker starts.
import worker

const patience = 2s
const respite = 1m

// If no worker answers in time, the page's own thread does the work.
pub fn run<R: Owned + Copy>(work: pure fn() -> R uses nothing) -> R {
  if do_without.running { return work() }
  answer = await race(
    () => await worker.run(work),
    () => {
      await sleep(patience)
      do_without()
      none
    },
  )

  answer else work()
}

// No worker is asked while this runs, or every save and every button would wait for it afresh.
action do_without() {
  skip if running

  await sleep(respite)
}
