# Reviews

## 2027-01-09, at cf18051
Times below are in seconds, and logs state a clock error of 20 ms unless said otherwise.

### What was tried
All of it was on the built server.
- The six reports, against a new model of README.md's rules, on 8,000 random channels: wrong and steady
  clocks, outsiders, repeated frames, gaps, extended logs and periods. They agreed, apart from rounding
  one 82.5% up.
- Odd times, callsigns, numbers and lines, a log that's cut off, a wrong token, and a 17th connection.
- 25 kills and stops while three stations extended their logs and asked for reports. Nothing confirmed
  was lost. Also a second server on the same folder, a folder behind a link, and cut or damaged files.
- Two stations with 50,000 logs and 2,000,000 entries each (`LINKS` takes 4 s), `FORGET` during a
  report, 1,800 extensions of the largest log, and too little memory.

### Bugs
Both need a server that's short of memory, and large logs. Neither loses a confirmed log or gives a
wrong figure.

**1. One member's report that's too large gets other members' connections reset.**
- Input: start with `STET_MEMORY=400M`, as test/run.stet does. K0 and K1 each save 10 logs of 200,000
  `TX` lines, which leaves the server using 120 MB. K2 keeps extending a log of 200,000 entries, K3
  keeps asking for `STATIONS`, and K1 for `WEAK` on one hour. All of that works. Then K0, on one
  connection at a time, asks for `LINKS` again and again for 20 s.
- Right answer: K0 gets `ERR busy`, and the others are served. README.md says that each request gets
  `OK` or `ERR`, and that with "a greedy member or little memory" one station "leaves the others their
  connections, uploads and reports".
- What it did: K0 got `ERR busy` 30 times. But 69 of K2's 131 uploads and 24 of K3's 408 `STATIONS`
  ended in a reset with no reply, and 16 of K1's 78 reports got `ERR busy`. With `768M`, 9 `LINKS` cost
  13 uploads. With logs of 2,000 entries nothing was reset.

**2. Once memory is full, a restart can leave no way to withdraw logs.**
- Input: start with `STET_MEMORY=400M`. K0 to K5 each save 10 logs of 200,000 `TX` lines, all within
  their quotas and all `OK saved`. K6 sends one more. Stop the server, and start it again. K0 sends
  `STATIONS`, and then `FORGET` for its first log, or for all of them.
- Right answer: K6 gets an `ERR`, `STATIONS` lists the six stations, and `FORGET` gives `OK 1` or
  `OK 10`. README.md promises a reply to each, and `FORGET` is a member's only way to make room.
- What it did: K6's connection was reset with no reply. After the restart, so were those of `STATIONS`
  and both `FORGET`s, while a new empty log got `ERR down`, and `CLOCKS` and an hour's `LINKS` got
  `ERR busy`. So the server was of no use at that limit. With logs of 5,000 entries, or filled in the
  same way at `1G`, `FORGET` worked.

### For the owner to decide
**A. A frame that's on the air when one log ends and the next begins fits in neither.** README.md tells
forwarders to start a new log every hour, and only mentions this under steady and growing logs. Ann's
logs run from 0 to 3600 and from 3600 to 7200, and she sends from 3599.5 to 3600.5. Either log gets
`ERR outside` with that frame, so she leaves it out. W1RLY logs it, and her 12 other frames of the
second hour.
- Bob's frame at 3600.1 gives `K1BOB>K1ANN … lost_clear=1/1`. So she's charged with a miss while she
  was transmitting, which SPEC.md rules out. No later copy mends it.
- `LINKS` on the second hour gives `K1ANN>W1RLY disputed … heard=13 unmatched=1`, and her 12 frames
  are left out for all time too. `CLOCKS` has `disagrees=W1RLY`, which README.md puts down to a wrong
  clock, though both are right.
- In a steady log, a retry then gives a wrong fix. A right clock got `fast=3500..3500 error=80`. You've
  accepted this part.

Should a log be able to list a frame that crosses its start or end?

**B. A copy that ends during its station's own frame also gets it charged with a miss,** as README.md
says, until the next copy comes. A forwarder might avoid that by listing the part that's been sent, as
500 ms from 99.5 in a copy that ends at 100. But the next copy, with the whole 1000 ms, then gets
`ERR overlap`, and so would all later ones. That's word for word the reply to a late shorter copy, which
README.md says can be dropped, so the rest of the hour could be lost unnoticed. The ticket would have
saved it. This bears on the open question in NOTES.md: if such a copy is still to be refused, should it
have a reply of its own?

**C. These limits, which you've already accepted, are as README.md gives them.**
- One member's wrong clock can make another's link weak. W1RLY loses 10 of Ann's 20 frames, and logs a
  frame of Bob's ending inside each. Her link is `good` until Bob sends his log, 3 s fast. Then it's
  `weak` with `lost_clear=10/20`, though the server knows that Bob's log disagrees with W1RLY's. Rule 8
  in NOTES.md, read by itself, says that those frames are never clear.
- An outsider's frames that end after the lost ones make a sound link `weak`.
- A log from which the relay decoded nothing is trusted, so a wrong clock in it can get a pair blamed.
- A pair that always collides is `deaf` at the relay, and isn't in `COLLISIONS`.
- Two stations with 20,000 frames each set to one moment make `LINKS` on all time `ERR busy`.

## 2027-01-09, second review, at cf6bbd1
The code is as it was above, so that review's bugs and questions are still open. Times and clock errors
are given in the same way.

### What was tried
All of it was on the built server.
- The reports against what really happened, on 100 simulated channels with carrier sense, retries and
  honest logs. All 3,000 links got their true grade with good clocks, and with one loose but steady
  clock. With a loose clock that isn't steady, see the bug below.
- Folders written by three earlier builds (bff931f, f5cec53 and 5535ae2), after a stop and after a kill.
  The reports were the same, and the old logs could be sent again and extended. The first build refuses
  a newer folder, and leaves it whole.
- Writes that fail, by a limit on file size: `ERR down`, and then `OK saved` once it's lifted. Also a
  data folder that's deleted or replaced while in use.
- A log that takes nearly four minutes to arrive, one that stalls, and connections that idle for 14 and
  15 minutes.
- One station sending 9,000 costly requests at once, of five kinds. Another's uploads and its report on
  an hour each took under 0.1 s.
- 500 stations with 20,000 frames each. A day's `LINKS` takes 2 s. Reports on all time get `ERR busy`
  after two minutes, and give back their turns, processor and memory. A stop during one takes 4 s.

### Bugs
**1. With an honest but loose clock, a weak link is graded `good`, and is offered as a perfect relay.**
- Input: the logs run from 0 to 3600, and frames last 1 s. Ann's log states `5000`, with no wander. She
  sends 40 packets, one a minute from 30. W1RLY loses every second one, and hears its retry, which
  starts 4 s after the first try and has the same checksum. So it loses 20 of her 60 frames, all in the
  clear. Bob sends 40 frames, one a minute from 60. Ann hears them all, and W1RLY loses every fourth.
  Every time in every log is exact.
- Right answer: `K1ANN>W1RLY` is `weak`, or at worst `unrated`, and Bob's path to W1RLY has `via=none`.
  README.md says of the clock error that "too large a figure only leaves frames out", where too small
  a one "gives wrong answers". With `20`, `1900` or `5000 30` in Ann's log, the server does say
  `weak … lost_clear=20/60` and `via=none`.
- What it did: `WEAK` left the link out, and `LINKS` and `HELPERS` gave these lines, with no warning:

      K1ANN>W1RLY good reverse=unknown heard=40 lost_clear=0/20 lost_overlapped=0/0
      K1BOB>W1RLY weak via=K1ANN:100%

- The grade is the same with `2000`, or if the loose clock is W1RLY's. On the simulated channels, where
  one station in six stated `2500` or `5000`, 117 of the 505 links that lose 45% were graded `good`.
- The figures do follow NOTES.md, which leaves out a frame that's near an identical one. But a retry is
  what normally follows a loss on packet radio, and README.md warns only that a large error hides
  collisions.

### For the owner to decide
**A. One radio with two SSIDs makes a sound link `weak`, whichever way it's logged.** NOTES.md has each
SSID as a station of its own, but a TNC often sends as both K1ANN and K1ANN-7, for a mailbox or a node.
Ann sends 20 frames, 10 under each name.
- She lists all 20 in K1ANN's log, as "all you sent" suggests, and W1RLY hears every one. That gives
  `K1ANN>W1RLY weak … heard=10 lost_clear=10/20`, and `CLOCKS` shows no disagreement.
- She keeps a log for each name instead. Bob sends 20 frames, and she hears all but the 10 that come
  while she's sending as K1ANN-7. That gives `K1BOB>K1ANN weak … lost_clear=10/20`, so a radio that was
  transmitting is charged with misses.

Should a station be able to have several names? If not, README.md could tell all forwarders to log one
name for each radio.

**B. One member's loose clock can hide a weak link between two good ones.** Ann and Bob each send every
30 s, 15 s apart, and W1RLY loses 20 of Ann's 40 frames. Her link is `weak` while Bob states `20`. If he
states `15000`, it's `unrated … lost_clear=0/0`, and `WEAK` is empty. That follows README.md's rule for
clear frames, but nothing in the line points to Bob.

**C. Replacing the data folder under a running server can cost a confirmed log.** After
`mv data old; cp -r old data`, the next log got `OK saved`, and those from a quarter of a second later got
`ERR down`. After a restart that log was only in `old`. README.md doesn't say how to back up or restore
the folder, or to stop the server first.
