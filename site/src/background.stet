// Runs the long jobs on another thread, so that the page stays responsive.
import browser
import worker

// This is a port so that a test can take the workers away.
pub port Threads {
  has_workers() -> Bool
}

pub data BrowserThreads {}

pub BrowserThreads is Threads {
  fn has_workers(self) -> Bool { window.supports("Worker") }
}

// This is none if no worker could be started. A worker's code is fetched when it's first needed, so
// that happens to anyone whose connection has gone since the page loaded.
pub fn try_run<R: Owned + Copy>(job: pure fn() -> R uses nothing) -> R? {
  if not Threads.has_workers() { return none }
  await worker.run(job)
}

// If no worker can be started, this does the job here, and the page has to wait for it.
pub fn run<R: Owned + Copy>(job: pure fn() -> R uses nothing) -> R { await try_run(job) else job() }
