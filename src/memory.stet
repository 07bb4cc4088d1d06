// Shares out the process's memory limit. Once three quarters of that is in use, the runtime resets
// any connection that needs a few megabytes, so each use has to be refused well before then.
import net
import runtime
import server/config

// Each is a percentage of the limit.
const logs_percent = 40     // What the saved logs may take.
const reports_percent = 55  // What the saved logs and the reports may take together.
const least_reports_percent = 4
const reading_percent = 66  // How much may be in use, for a large log to be read any further.

// How many bytes the saved logs may take in all.
pub fn room_for_logs() -> Int {
  if config.has_memory_for_growth() { share(logs_percent) } else { 0 }
}

pub fn has_room_to_read() -> Bool { in_use(:memory) < share(reading_percent) }

// How many bytes the reports that are running may take in all. There's always enough for a small
// one.
pub fn room_for_reports() -> Int {
  beside_logs = share(reports_percent) - in_use(:memory_long_lived)
  beside_all = share(reading_percent) - in_use(:memory)
  max(min(beside_logs, beside_all), share(least_reports_percent))
}

// There's no limit in a test.
fn share(percent: Int) -> Int {
  (runtime.read(:memory_limit) else Int.max_value()) / 100 * percent
}

fn in_use(metric: net.Metric) -> Int { runtime.read(metric) else 0 }
