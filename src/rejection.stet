// Why a request that was understood is refused. The client gets "ERR", the name and the advice.
pub table Rejection | advice: Str {
  overlap           | "another of your logs covers some of that time"
  future            | "the log ends in the future, so check your clock"
  down              | "the change may not have been saved, so send it again later"
}
