// Keeps the watcher's own work small, so that it doesn't cause the queueing that it measures.
import unix { Process }

// For each part of the time that it spends working, the watcher rests for this many.
const rest_ratio = 20

// A piece of the watcher's work. `began` is its processor time at the start.
pub type Effort { began: Duration }

pub fn Effort.begin() -> Effort { Effort { began: own_cpu_time() } }

// How long to rest before doing the same again, for the work so far.
pub fn Effort.rest(self) -> Duration { (own_cpu_time() - @began) * rest_ratio }

fn own_cpu_time() -> Duration { Process.read_clock(:thread) / 1000 * 1us }
