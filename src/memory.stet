// Shares out the process's memory limit. Once three quarters of that is in use, the runtime resets
// any connection that needs a few megabytes, so each use has to be refused well before then.
import net
import runtime
import server/config

// Each is a percentage of the limit.
const logs_percent = 40     // What the saved logs may take.
const reading_percent = 66  // How much may be in use, for a large log to be read any further.

// How many bytes the saved logs may take in all.
pub fn room_for_logs() -> Int {
  if config.has_memory_for_growth() { share(logs_percent) } else { 0 }
}

pub fn has_room_to_read() -> Bool { in_use(:memory) < share(reading_percent) }

// There's no limit in a test.
fn share(percent: Int) -> Int {
  (runtime.read(:memory_limit) else Int.max_value()) / 100 * percent
}

fn in_use(metric: net.Metric) -> Int { runtime.read(metric) else 0 }
