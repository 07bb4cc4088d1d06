# Notes

## Open questions
- Should a fix allow for a frame that crosses into a log, but that only the neighboring log lists? For now
  it goes by just the log that covers the reception, as for any other frame. So a steady log that leaves
  such a frame out can still get a wrong fix from a retry. Listing it in both logs prevents that.

## Rules that must always hold
1. Hearing a station never implies being heard by it.
2. A receiver that was off or transmitting is never charged with a miss. That goes for a transmission
   that any of its logs lists, even the part that's outside that log.
3. Two stations are blamed for a collision only when their transmissions overlapped in time, and
   their own logs show it.
4. A log counts whole or not at all, and sending it again never counts it twice.
5. A log that the server has confirmed is never lost, unless its station withdraws it. A longer copy
   takes its place only if it has every one of its entries.
6. Nobody can send or withdraw another station's logs.
7. Nobody is blamed at a relay on the strength of a transmission in a log that disagrees with the
   relay's log of that frame.
8. A frame that a logged reception shows to be overlapped is never counted as clear.
9. If every log is honest, a set log's times are truly within its new error.
10. Setting never changes a saved log, loses an entry, or makes one count twice.
11. However often a log has been extended, each frame counts once, and the reports are those of the log
    as it now stands.
12. A log that's refused changes nothing.
13. Leaving out repeated frames never makes a weak link `good`.
14. However full the server is, a member can withdraw logs.

## Other rules
- One server is one channel.
- Each station has a token. It can send only its own logs, and can read every report.
- A frame is left out of the figures whenever the clock errors that the reports use leave room for doubt.
- A fix allows for the other log's stated clock error, even if that log is steady or set.
- A log that's moved by its whole length or more covers no time, but its entries still count.
- A report on all time counts an entry that setting moves to before 1970.
- Two logs can disagree without overlapping as sent, and `CLOCKS` lists a disagreement even if the
  other log is outside the period.
- A log vouches that its receiver was on throughout. At any time without one, it's taken to be off.
- A station stays a rival for good, once the receiver has heard a single frame from it.
- Blame takes 5 overlapped and 10 clear frames, and a loss that's at least 10 points and 3 standard
  errors higher in the overlap. Neither station's link to the relay may be disputed.
- Any member that has heard both stations counts as a relay, and may also be suggested as their helper.
- When three or more stations overlap, the frame counts against each one that the receiver has heard.
- A reception of an outsider counts even if the log that it's in disagrees with some sender's.
- A helper is suggested only if it would deliver more than the direct link does.
- A station that sends no logs is on the map as `unrated`. It's never called deaf, blamed or suggested.
- A frame isn't counted if the log that covers it doesn't list it, but a neighboring log may.
- A report on a period counts the receptions that were logged in it, and the frames that were surely
  inside it. Each frame is judged by the whole logs, so a station is a rival if the receiver has ever
  heard it. But blame takes a pair that the relay heard in the period.
- Callsigns are AX.25's, in either case, and `-0` is dropped. Each SSID is a station of its own.
- A log is refused if it ends over a minute (plus its clock error) in the future, if its own
  transmissions overlap, or if it lists hearing its own station.
- A clock error is at most a minute, an airtime at most ten minutes, and a line at most 256 bytes.
- Logs never expire. Only their station removes them, and they stay in reports if its token is removed.
- Two reports run at once, and a station's next one waits until its last has been sent. A report gets
  `ERR busy` if it waits two minutes for either turn, runs that long, or needs more than its share of
  memory. Its two minutes include any wait for that share.
- A log that's already saved is `OK duplicate` even on a full server, and any other refusal comes before
  `ERR full`. But a log of 1,024 entries or more gets `ERR full`, whatever is in it, if two thirds of the
  memory limit is in use while it's being read.
- A connection is closed after 15 idle minutes, or a minute's silence inside a request.
