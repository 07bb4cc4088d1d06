# Stations That Can't Hear Each Other

A TCP server for a packet radio club. Members forward logs of what they sent and heard. The server
matches them, and reports weak and one-way links, pairs of stations that transmit over each other at
a relay, and stations that are well placed to help.

## Try it
Build it and start it, with a token for each member's station. The logs are saved in `./data`, or in
the folder that `--data` names.

    stet build
    TOKENS=K1ANN:demo-token-K1ANN,K1BOB:demo-token-K1BOB,W1RLY:demo-token-W1RLY \
      tmp/main --listen 127.0.0.1:7300

In another terminal, send the three logs in demo/, and ask for the reports:

    for call in K1ANN K1BOB W1RLY; do
      demo/send.py 127.0.0.1 7300 demo-token-$call < demo/$call.txt
    done
    printf 'WEAK\nCOLLISIONS\nHELPERS\n' | demo/send.py 127.0.0.1 7300 demo-token-K1ANN

The last command prints:

    OK K1ANN
    OK 1
    W1RLY>K1BOB weak reverse=good heard=8 lost_clear=4/12 lost_overlapped=0/0
    OK 1
    K1ANN+K1BOB hidden at=W1RLY links=deaf,deaf lost_clear=0/12,1/12 lost_together=6/6,6/6
    OK 3
    K1ANN>K1BOB collides via=none
    K1BOB>K1ANN collides via=W1RLY:92%
    W1RLY>K1BOB weak via=none

So Ann and Bob can't hear each other, and whenever they overlap, the relay loses both frames.

For real use, make each token with `openssl rand -hex 16`. Tokens travel in the clear, so use a
tunnel on a network that you don't trust, and never send one over the air.

## The protocol
Requests are lines of words. Each gets `OK …` or `ERR reason advice`, and a report is `OK n` and then
n lines. Times are RFC 3339, and are kept to the millisecond. A line counts only once its newline has
come. You can send requests without waiting, as long as you read the replies meanwhile.

| Request | What it does |
|-|-|
| `LOGIN token` | Comes first. The reply names your station, which may have 16 connections open |
| `LOG start end clock_error_ms`, entries, `END` | Sends a log. The one reply is `OK saved`, `OK extended` or `OK duplicate` |
| `LOG start end clock_error_ms wander_ms`, entries, `END` | Sends a steady log, whose times the server can set |
| `FORGET start end` | Withdraws your logs that are wholly in that time, and says how many |
| `STATIONS` | Lists what each station has sent in |
| `LINKS`, `WEAK`, `ONEWAY` | Lists the whole map, its weak links, or those that are heard in one direction only |
| `COLLISIONS` | Lists the pairs that collide, at each relay, by most frames lost |
| `HELPERS` | Lists the paths in trouble, and who could relay for each |
| `CLOCKS` | Lists how each station's logs were set, and whose logs they disagree with |

The last six cover all the logs, or a period, as in `WEAK 2027-01-02T00:00:00Z 2027-01-03T00:00:00Z`.

### Logs
    LOG 2027-01-02T19:00:00Z 2027-01-02T19:10:00Z 50
    TX 2027-01-02T19:00:05.000Z 900 5f3a91c2
    RX 2027-01-02T19:00:19.912Z W1RLY 0b77e4d0
    END

A log says that **your receiver was on from `start` until `end`, and that this is all you sent and
heard.** Send one even if nothing happened, and end it when the receiver goes off. Your logs may come
in any order, but can't overlap, except that a longer copy of one takes its place (see below). It's
always safe to send one again.
- `TX start airtime_ms frame` is a frame that you sent, key-up delay included. Some part of it has to
  be inside the log, or you get `ERR outside`. **If it's on the air as a log starts or ends, list it whole
  in each log that it touches.** While it crosses its log's start or end, by the times as sent, it's in
  none of your lost/counted figures. In every other way it's a transmission like any other.
- `RX time sender frame` is one that you heard, with the time at which it **ended**. `sender` is the
  station that transmitted it, so for a digipeated frame it's the digipeater. Receptions in one log with
  the same time, sender and checksum count as one in every report but `STATIONS`. The log is still saved
  as it was sent.
- `frame` is a checksum of the frame's bytes, up to 32 bits in hex. Everyone has to use the same one,
  such as the AX.25 FCS.
- `clock_error_ms` is how far any time in the log may be off, including your TNC's delay. Be honest:
  too small a figure gives wrong answers. Too large a one leaves frames out, which has costs of its own
  (see Limits).

`ERR syntax` gives the line's number, and closes the connection. After `ERR down`, send the log again.
A log may have 200,000 entries, and a station may keep 2,000,000 entries in 50,000 logs. Beyond that it gets
`ERR quota`, and if the server itself has no room, `ERR full` (see Memory).

### Growing logs
To keep the reports up to the minute, a forwarder sends its current log again as it grows. Each copy has
**the same start, clock error and wander, a later end, and all the entries so far.** At 19:01 it sends:

    LOG 2027-01-02T19:00:00Z 2027-01-02T19:01:00Z 50
    TX 2027-01-02T19:00:05.000Z 900 5f3a91c2
    END

That's `OK saved`. A minute later it sends this, which is `OK extended`:

    LOG 2027-01-02T19:00:00Z 2027-01-02T19:02:00Z 50
    TX 2027-01-02T19:00:05.000Z 900 5f3a91c2
    RX 2027-01-02T19:01:19.912Z W1RLY 0b77e4d0
    END

The longer copy is saved in place of the shorter. From then on it's one log, with the new end, for every
report and for `FORGET`, and a steady one is set afresh. It gets the same checks as a new log, and
counts against the quotas in place of the shorter one. A copy that's refused changes nothing.
- A copy may add entries anywhere. If a frame is on the air at a copy's end, wait until you know its
  airtime, and list it whole. It's counted once a longer copy holds all of it. If you leave it for the next
  copy, you may be charged with a miss until that comes.
- A copy that leaves out or alters a saved entry gets `ERR overlap`, so nothing that was confirmed is lost.
- If a reply is lost, send that copy again, or just the next one. A shorter copy that arrives after a longer
  one gets `ERR overlap`, and can be dropped.
- **If your newest copy is refused, you must act on it,** since later copies will be refused too, and the
  rest of the log would be lost. After `ERR overlap`, either `FORGET` the saved log's span and send the
  whole copy again, or, if you've lost its entries, start a new log where the last confirmed copy ended.
  `STATIONS` gives that time as `to`, if it's your latest log. For any other refusal, follow its advice.
- Choose the clock error and wander for the length that the log will reach, since a copy can't change them.
- Start a new log every hour or so, where the last one ended. Each copy is sent and written whole, so a
  long log costs more each time.

### Steady logs
A clock with no time server is soon seconds off, and a clock error that large hides its station's
collisions. But such a clock is steady for an hour or so. Adding `wander_ms` says that **all the log's
times are fast by one unknown amount (negative if slow), give or take the wander.** It's from 0 to the
clock error, and is part of the log, so to change it you have to `FORGET` the log first.

**To choose a wander,** add how much your TNC's delay varies to how far your clock drifts during one
log. A clock that gains 2 s a day drifts 83 ms in an hour, so with 20 ms for the TNC, 110 is safe for
hourly logs. Shorter logs need less, but each needs a fix of its own. Too large a wander only leaves
frames out. Too small a one gives a conflict or wrong answers. Start a new log whenever your clock is
put right.

A reception gives a *fix* if a log of its sender's surely covers it, and just one of that log's
transmissions could be it: the same checksum, ending within the two clock errors together. If either
log is steady, it's then fast by the difference between the two times, give or take its own wander plus
the other's stated clock error. Its *range* is the amounts that every fix allows, within its own clock
error. Fixes go by the whole logs that are saved now, as they were sent.
- If the range is empty, the log is in *conflict*, and is used as sent.
- Otherwise `fast` is the range's middle, rounded down, and the new error is the range's top, less
  `fast`, plus the wander. The log is *set* if that's below its stated error, or else is used as sent.

Every report but `STATIONS` takes a set log with its times moved back by `fast`, and with the new error.
It keeps all its entries, but covers only the part of its moved span that's inside its span as sent.
The saved log doesn't change, and `FORGET` and the checks on a new log go by the times as sent.

Setting has its limits:
- A log needs a link, in either direction, with a good clock. A set log doesn't pass its new error on,
  so a station that only shares frames with loose clocks gains little.
- It inherits that clock's mistakes. If the good clock is further off than it says, so are the logs that
  are set by it, and they won't disagree with it.
- A fix looks at just one of the sender's logs. If that leaves out a frame that was on the air as it began
  or ended, a retry within the clock errors can give a wrong fix, even if the neighboring log lists it.
- If two stations each have tens of thousands of frames set to the same moment, a report that includes
  that moment gets `ERR busy`.

`CLOCKS` has a line for each station that has logs whose spans, as sent, overlap the period:

    K1ANN logs=24 set=22 conflict=1 fast=-310..2040 error=5000 disagrees=K1BOB,W1RLY

`fast` is the least and greatest among the set logs, and `error` is the largest that reports use for any
of the logs. `disagrees` lists the stations with a log that disagrees with one of these (see below), as
sender or receiver. To find the log that's behind a figure, ask about shorter periods.

| If you see | Do this |
|-|-|
| An `error` near a frame's airtime, or above it | Collisions in that log go unseen. Add a wander if it has none. If it has one and isn't set, get a station that hears you, or that you hear, to log with a good clock |
| A `conflict` | Raise the wander, or split the log where the clock jumped, and send it again. If several stations have conflicts at once, suspect a good clock that they share |
| `fast` getting near your stated clock error | Put the clock right, or state a larger error, since a frame that's further off gives no fix |
| `disagrees` | One of the two clocks is further off than its log says. Suspect the station that disagrees with the most others. It should `FORGET` those logs, and send them with a larger error and a wander |

### Reports
A frame counts for a receiver only if one of its logs surely covers the whole frame and it surely
wasn't transmitting. The frame is *overlapped* if another station that the receiver has ever heard was
surely sending too. Otherwise it's *clear*, if by their own logs none could have been. Losses are shown
as missed/counted.
A report on a period counts the frames that were surely inside it, and judges each by the whole logs.

A frame is *repeated* if an identical one ended so near it that one reception could be of either, as a
retry does under a loose clock. The logs can't say which try was heard, so it isn't counted.

A station's own log shows that it was sending. Where none surely covers the time, as for an outsider or
a member whose log hasn't come yet, any member's reception from it shows that too, if it surely ended
during the frame. That never gets anyone blamed. An outsider's frame goes unnoticed if nobody decoded
it, or if it ended after the lost one, so a busy channel can still make a sound link look weak.

The test for `disputed`, below, also applies to each pair of a sender's log and a receiver's. If they
fail it, they *disagree*, and within that log of the receiver's, the frames of the sender's log aren't
counted. Those still keep other frames from being clear, but never make one overlapped, and get nobody
blamed. A wrong clock goes unnoticed where the receiver decoded nothing from that log.

A link `A>B` is A as heard at B. `heard` is all that B logged from A, and `reverse` is `B>A`'s grade.

| Grade | Meaning |
|-|-|
| `good`, `weak` | Heard, with 10 or more clear frames. It's weak if a quarter or more of those were lost |
| `deaf` | Never heard, in 10 or more clear frames. A link is one-way if it's heard and its reverse is deaf |
| `unrated`, `unknown` | Heard, or not heard, with too few clear frames to say more. Or it might be weak, as below |
| `disputed` | At least 5% of the frames that B logged while A was logging aren't in A's logs at those times. Check both clocks |

Take the repeated frames that would otherwise have counted as clear. If adding them all as lost would make a
`good` link `weak`, it's `unrated`, in every report. Its figures don't change, and nor does any other grade.

A pair `A+B` collides at a relay if either loses clearly more there when they overlap than in the
clear. Each pair of figures is A's and then B's, and `links` is `A>B` and then `B>A`. The pair is
`hidden` if both of those are deaf and `half_hidden` if one is, or else `weak_link`, `in_range` or
`unknown`.

A pair that collides every time has no clear frames to compare, so it isn't in `COLLISIONS`. Look for
it in `LINKS`: both links to the relay have a high `lost_overlapped`, or are `deaf` if the relay has
never heard either station.

A path is in trouble if it's `weak`, the deaf side of a `one_way` link, or a weak or deaf one between
a pair that `collides`. `via` lists up to three stations that have a good link from its sender and a
good link to its receiver, with the share of clear frames that would get through both hops.

## Memory
The server keeps all the logs in memory. Set its limit with `STET_MEMORY`, as in
`STET_MEMORY=2G TOKENS=… tmp/main …`. Without that, it's the container's limit or the whole machine's memory.

**Logs may take 40% of the limit,** at 32 bytes for each entry and 200 for each log. So allow 80 MB of
limit for each million entries, and 160 MB for each station that may fill its quota. A log that doesn't fit
gets `ERR full`, and so may a large one while many others are arriving. Keep it, and send it again once
someone has used `FORGET` or the limit has been raised. `STATIONS` and `FORGET` go on working.

Reports share what the logs leave of 55% of the limit, and one may take three quarters of that. A report
that needs more gets `ERR busy`, and the others carry on. Ask for a shorter period, or raise the limit.

**A folder can already be too full,** if an earlier build wrote it or the limit was lowered. It still opens,
and members can withdraw logs until new ones fit. But if the logs take over about three quarters of the limit,
requests may be cut off, and near the limit the server won't start listening. Then stop it, start it with
a higher limit, on a larger machine if need be, and have members `FORGET` old logs before you lower it again.

## Limits
- Retries with a loose clock can make a link's loss look lower than it is. A wander helps.
- One member's loose clock can leave links between others `unrated`. `CLOCKS` shows whose it is.
- A clock so far off that receptions miss the sender's logs makes a link `weak`, and not `disputed`.
- All forwarders must log one name for each radio, even if it sends under several SSIDs.
- If tens of thousands of one station's logs list a frame at the same moment, a report that includes that
  moment needs hundreds of megabytes, and may get `ERR busy`.
- Stop the server before copying, moving or restoring its data folder.

## What's proved
The proofs start from a request once it's been read, and stop at the figures and replies, before they're
put into words. They don't rule out a panic, or running out of memory.

They also take the logs at their word. If none lists a frame, its station can be charged with a miss
while it was sending, and its log can disagree with others.

### Setting
- A steady log's range is exactly the amounts that its fixes allow, by all the saved logs, whatever the
  period. It's set, in conflict or used as sent just as described above.
- A log as the reports take it has each saved entry once, moved by `fast`, and no others. A reception
  that's listed several times is there once. Each saved log is taken in just one way.
- If every log is honest, none is in conflict, and every time in a set log is truly within its new
  error. A log is honest if its times are within its clock error and wander, and it lists each of its
  station's frames that anyone heard end during it, even one that began before it.

src/fixes.stet says what a range is, src/clocks.stet says how a log is set, and src/true_times.stet says
what's honest.

### The reports
These hold for all time and for any period, by the whole saved logs, each as it's set or else as it was
sent. "Surely" means whatever the clocks' offsets were, within the errors that the reports use. A
receiver's *rivals* are the stations that it has ever heard, apart from the frame's sender.
- A station is graded as hearing another exactly when its own logs list a frame from that one in the
  period.
- A frame counts as heard or lost only if one of that link's own receiver's logs surely covers it, and
  no transmission in any of the receiver's logs could have overlapped it.
- A frame is left out for crossing its log's start or end only if it does so by the times as sent, and
  then it never counts.
- A frame is left out for a disagreement only if its log disagrees with the receiver's log of it, and
  then it never counts.
- A counted frame is lost exactly when none of the receiver's logs could list it.
- A frame is clear only if no rival logged a transmission that could have overlapped it.
- A counted frame is held against a rival exactly when that rival logged a transmission that surely
  overlapped it, in a log that doesn't disagree with the receiver's log of the frame.
- A counted frame is overlapped exactly when it's held against a rival, or a member heard a rival's
  frame surely end during it, at a time that the rival's own logs don't surely cover. Such a frame is
  never clear.
- A link's lost/counted figures take each clear or overlapped frame of its sender's once, and no others.
  Which frames are left out as too near an identical one is only tested.
- A `good` link would still lose under a quarter if every frame that would have been clear, but was left
  out as repeated, were added as lost.
- Two stations are named in a collision only if each logged a transmission, and those surely
  overlapped. The figures shown are those of their links to that relay, and at least one frame was
  lost in an overlap.

src/links.stet and src/survey.stet say what the figures count, src/disagreements.stet says when logs
disagree, src/outsiders.stet says what a reception shows, and src/excerpts.stet ties that to the saved
logs.

### The saved logs
- A change adds or removes whole logs, or puts a longer copy in a log's place. That has the same start,
  clock error and wander, a later end, and every entry of the shorter one, as often as that had it. No
  two of a station's logs overlap.
- A log that's accepted is saved just as it was read, with nothing left over from a shorter copy. So
  what's proved of the reports holds for a log as it now stands, however often it has been extended.
- A log that's refused or is identical to a saved one changes nothing. `ERR down` isn't a refusal, and
  that log may or may not have been saved.
- A well-formed log goes on to be saved if it isn't in the future, fits the quotas and the room for logs,
  and overlaps none of its station's logs but a shorter copy of itself. Counting against the quotas and the
  room is only tested.
- `FORGET` is never refused, however little room there is. That it has the memory to run is only tested.
- No change loses a saved entry or any of a log's time, except its own station's `FORGET`, which takes
  exactly the logs that are wholly in its span.
- Every change is made for the station whose token was checked on that connection, and touches no
  other station's logs.
- A change is confirmed only after the store says that it's saved.

These take the word of Stet's store, for its tables and its disk, and of Stet's check of a token. They
start from an empty store, or one that this server wrote.

### Checked as it runs
Every change is also checked for overlapping logs, and for any edit but an extension. Each report checks
that its stations are distinct, their logs are in order, and it has a range for each steady log that it
reads.

### Only tested
- Against a plain model, on random channels and periods: which frames are left out as too near an
  identical one, the numbers after `heard=` and `unmatched=`, the grades apart from whether a link is
  heard, the thresholds for blame, that real collisions are found, the helpers, the lines of
  `CLOCKS`, and the other reports' lines and their order.
- Against a plain list of logs, with power failures: the replies to `LOG` and `FORGET`, and the list
  of `STATIONS`.
- With simulated faults and races: that a confirmed change survives a crash, and is made whole or not
  at all.
- With a greedy member or little memory: that one station leaves the others their connections, uploads
  and reports, that crowded logs don't hold up a report, even if one station's are set to the same
  moment, and that a report that's too large gets `ERR busy` while the other members are served.
- On a full server of 400 MB, also after a restart: that each log is saved or gets `ERR full`, and that
  `STATIONS` and `FORGET` work.
- By examples: parsing requests and logs, that a report gets the period that was asked for, counting
  against the quotas, refusing a wrong token, and that nobody's replies depend on another's token.

A month of a simulated 20-station channel (3.3 million entries) takes about 2 seconds and 300 MB to
report on. A report on one hour of it takes 50 ms, or 250 ms if each log runs for half the month, since
it checks the whole of each log that reaches into the period. If most logs are steady, setting a month
of them adds about half a second, which is also what `CLOCKS` takes.

Extending a log of 200,000 entries takes about 0.1 s, and writes 8 MB. The store frees the disk space
of old copies about once a minute.
