// Shares out the process's memory limit. Once three quarters of that is in use, the runtime resets
// any connection that needs a few megabytes, so each use has to be refused well before then.
import net
import runtime
import server/config
import ./logs { StationLog }

// Each is a percentage of the limit.
const logs_percent = 40              // What the saved logs may take.
const logs_and_reports_percent = 55  // What they and the running reports may take together.
const least_reports_percent = 4      // What the reports get anyway, so that a small one can run.
const in_use_percent = 66            // Reports and arriving logs stop when this much is in use.

// ## Saved logs

// About what they take, as measured on the built server.
pub const bytes_per_log = 200
pub const bytes_per_entry = 32

pub fn bytes_for(log: StationLog) -> Size { bytes_per_log + bytes_per_entry * log.entry_count() }

// How many bytes the saved logs may take in all, as `bytes_for` counts them.
pub fn room_for_logs() -> Int {
  // That count is only an estimate. If what really stays in memory is near the limit, the runtime
  // may stop a change partway, so no log is let in, whatever the count says.
  if not config.has_memory_for_growth() { return 0 }

  part_of_limit(logs_percent)
}

// ## Logs that are arriving

// The listener goes by this to decide how many connections fit.
pub const bytes_per_connection = 1 << 20

const entries_per_check = 1024

// Whether a log can be read any further. A short one always can.
pub fn has_room_to_read(entries_so_far: Int) -> Bool {
  entries_so_far % entries_per_check != 0 or in_use(:memory) < part_of_limit(in_use_percent)
}

// ## Reports

// How the two reports that may be running divide their room.
pub table ReportShare | quarters: Int {
  small               | 1
  large               | 3
}

// How many bytes a report may take.
pub fn room_for_report(share: ReportShare) -> Int {
  beside_logs = part_of_limit(logs_and_reports_percent) - in_use(:memory_long_lived)
  beside_all = part_of_limit(in_use_percent) - in_use(:memory)
  room = max(min(beside_logs, beside_all), part_of_limit(least_reports_percent))
  room / 4 * share.quarters
}

// There's no limit in a test.
fn part_of_limit(percent: Int) -> Int {
  (runtime.read(:memory_limit) else Int.max_value()) / 100 * percent
}

fn in_use(metric: net.Metric) -> Int { runtime.read(metric) else 0 }
