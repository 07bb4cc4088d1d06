// Why a request that was understood is refused. The client gets "ERR", the name and the advice.
pub table Rejection | advice: Str {
  overlap           | "another of your logs covers some of that time"
  future            | "the log ends in the future, so check your clock"
  outside           | "an entry is outside the log's span"
  doubled           | "two of the log's transmissions overlap"
  echo              | "a station can't log hearing itself"
  quota             | "your station has no room left, so FORGET some old logs"
  full              | "the server has no memory for that log, so FORGET some old logs, or try later"
  busy              | "there's no time or memory for that report, so try later or ask for a shorter period"
  down              | "the change may not have been saved, so send it again later"
}
