# Notes

## Rules that must always hold
1. Hearing a station never implies being heard by it.
2. A receiver that was off or transmitting is never charged with a miss. That goes for a transmission
   that any of its logs lists, even the part that's outside that log.
3. Two stations are blamed for a collision only when their transmissions overlapped in time, as shown
   by logs of their own that don't disagree with the relay's log of that frame.
4. Each entry of a log counts once, however often the log is sent again or extended, and however it's
   set. The reports are those of the log as it now stands.
5. A log counts whole or not at all, and one that's refused changes nothing.
6. A log that the server has confirmed is never lost, unless its station withdraws it. A longer copy
   takes its place only if it has every one of its entries, and setting never changes what's saved.
7. Nobody can send or withdraw another station's logs.
8. A frame that a logged reception shows to be overlapped is never counted as clear. A reception shows
   an overlap only where its sender's own logs don't surely cover that time.
9. If every log is honest, a set log's times are truly within its new error.
10. Leaving out repeated frames never makes a weak link `good`.
11. However full the server is, a member can withdraw logs.

## Other rules
- One server is one channel, and any member can read every report.
- Callsigns are AX.25's, in either case, and `-0` is dropped. Each SSID is a station of its own.
- Logs never expire. Only their station removes them, and they stay in reports if its token is removed.
- A log with several faults gets the first of `outside`, `doubled`, `echo`, `future`, `overlap`, `quota`
  and `full`, and one that's already saved is `OK duplicate` even on a full server. But a log of 1,024
  entries or more gets `ERR full`, whatever is in it, if two thirds of the memory limit is in use while
  it's being read.
- A line may end with a carriage return before its newline.
- A report on a period counts the receptions that were logged in it, and blames only a pair that the
  relay heard in it.
- A report on all time counts an entry that setting moves to before 1970.
- A frame isn't counted if the log that covers it doesn't list it, but a neighboring log may.
- A reception of an outsider counts even if the log that it's in disagrees with some sender's.
- Two logs can disagree without overlapping as sent, and `CLOCKS` lists a disagreement even if the
  other log is outside the period.
- A station that sends no logs is on the map as `unrated`. It's never called deaf, blamed or suggested.
- Blame takes 5 overlapped and 10 clear frames, and a loss that's at least 10 points and 3 standard
  errors higher in the overlap. Neither station's link to the relay may be disputed.
- Any member that has heard both stations counts as a relay, and may also be suggested as their helper.
- A helper is suggested only if it would deliver more than the direct link does.
