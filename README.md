# Stations That Can't Hear Each Other

Packet radio stations share a channel by listening before they send, which fails when two of them can't
hear each other. This TCP server finds such trouble for a club. Members send it logs of what they sent
and heard. It matches the logs, and reports weak and one-way links, pairs of stations that transmit over
each other at a relay, and stations that are well placed to help.

A new club needs just the sections as far as Limits. Those on growing and steady logs are for whoever
writes a forwarder, which is the program that sends a station's logs.

## Try it
Build the server and start it, with a token for each member's station. It saves the logs in `./data`,
or in the folder that `--data` names.

    stet build
    TOKENS=K1ANN:demo-token-K1ANN,K1BOB:demo-token-K1BOB,W1RLY:demo-token-W1RLY \
      tmp/main --listen 127.0.0.1:7300

In another terminal, send the three logs in demo/, and ask for three reports:

    for call in K1ANN K1BOB W1RLY; do
      demo/send.py 127.0.0.1 7300 demo-token-$call < demo/$call.txt
    done
    printf 'WEAK\nCOLLISIONS\nHELPERS\n' | demo/send.py 127.0.0.1 7300 demo-token-K1ANN

The last command prints:

    OK K1ANN
    OK 1
    W1RLY>K1BOB weak reverse=good heard=8 lost_clear=4/12 lost_overlapped=0/0
    OK 1
    K1ANN+K1BOB hidden at=W1RLY links=deaf,deaf lost_clear=0/12,1/12 lost_together=6/6,6/6
    OK 3
    K1ANN>K1BOB collides via=none
    K1BOB>K1ANN collides via=W1RLY:92%
    W1RLY>K1BOB weak via=none

So Ann and Bob can't hear each other, and whenever they overlap, the relay loses both frames.

For a real club, make each token with `openssl rand -hex 16`, and set a memory limit (see Memory). Tokens
aren't encrypted, so use a tunnel on a network that you don't trust, and never send one over the air.
Stop the server before you copy, move or restore its data folder.

## Reading the reports
| Report | What it lists |
|-|-|
| `LINKS` | Every link |
| `WEAK` | The weak links |
| `ONEWAY` | The links that are heard, and whose reverse is deaf |
| `COLLISIONS` | The pairs that collide at each relay, by most frames lost |
| `HELPERS` | The paths in trouble, and who could relay for each |
| `CLOCKS` | How far each station's clock can be trusted |
| `STATIONS` | What each station has sent in |

A report is `OK n` and then n lines. It covers all the logs, but any except `STATIONS` can be given a
period, as in `WEAK 2027-01-02T00:00:00Z 2027-01-03T00:00:00Z`.

### Links
A link `A>B` is A as heard at B. `heard` is all that B logged from A, and `reverse` is the grade of `B>A`.
Losses are shown as missed/counted. `lost_clear` is for the frames that had the channel to themselves,
and `lost_overlapped` is for those that didn't.

| Grade | Meaning |
|-|-|
| `good`, `weak` | A was heard, and has 10 or more clear frames. It's weak if a quarter or more of those were lost. |
| `deaf` | A was never heard, in 10 or more clear frames. |
| `unrated` | A was heard, but it has too few clear frames, or its repeated frames (see below) could make it weak. |
| `unknown` | A wasn't heard, and has too few clear frames to say more. |
| `disputed` | At least 5% of what B logged from A while A was logging isn't in A's logs at those times. Check both clocks. |

### Collisions and helpers
A pair `A+B` collides at a relay if either loses clearly more there when they overlap than in the clear.
Each pair of figures is A's and then B's, and `links` is `A>B` and then `B>A`. The pair is `hidden` if
both of those are deaf and `half_hidden` if one is. Otherwise it's `weak_link`, `in_range` or `unknown`.

A path is in trouble if it's `weak`, the deaf side of a `one_way` link, or a weak or deaf one between a
pair that `collides`. `via` lists up to three stations that have a good link from its sender and a good
link to its receiver, with the share of clear frames that would get through both hops.

### Clocks
`CLOCKS` has a line for each station that has logs whose spans, as sent, overlap the period:

    K1ANN logs=24 set=22 conflict=1 fast=-310..2040 error=5000 disagrees=K1BOB,W1RLY

`set` counts the logs whose times the server corrected, and `conflict` those whose evidence contradicts
itself (see Steady logs). `fast` is the least and greatest correction in milliseconds, and `error` is the
largest clock error that the reports use. `disagrees` lists the stations with a log that disagrees with
one of these, as sender or receiver. To find the log behind a figure, ask about shorter periods.

| If you see | Do this |
|-|-|
| An `error` near a frame's airtime, or above it | Collisions in that log go unseen, so add a wander. If it has one and isn't set, get a station that hears you, or that you hear, to log with a good clock. |
| A `conflict` | Raise the wander, or split the log where the clock jumped, and send it again. If several stations have conflicts at once, suspect a good clock that they share. |
| `fast` nearing your stated clock error | Put the clock right, or state a larger error. |
| `disagrees` | A clock is further off than its log says. Suspect the station that disagrees with the most others. It should `FORGET` those logs, and send them with a larger error and a wander. |

### Which frames are counted
Here "surely" means however far off the clocks were, within their errors. A receiver's *rivals* are the
stations that it has ever heard, apart from the frame's sender.
- A frame counts only if one of the receiver's logs surely covers all of it, and the receiver surely
  wasn't transmitting. In a period, it has to be surely inside that too, but it's judged by the whole logs.
- It's *overlapped* if a rival was surely sending too. Otherwise it's *clear*, if by their own logs no
  rival could have been.
- A station's own log shows that it was sending. Where none surely covers the time, as for an outsider,
  any member's reception from it shows that too, if it surely ended during the frame. That never gets
  anyone blamed.
- A frame is *repeated*, and isn't counted, if an identical one ended so near it that one reception could
  be of either. A `good` link becomes `unrated`, in every report, if it would be `weak` with all its
  repeated frames that were otherwise clear added as lost. Its figures don't change.
- A sender's log and a receiver's *disagree* if they fail the test for `disputed`. Within that log of the
  receiver's, the other's frames aren't counted. They still keep other frames from being clear, but never
  make one overlapped, and get nobody blamed.

## Sending logs
A request is a line of words, which counts once its newline has come. Each gets `OK …` or `ERR …`, and
you can send requests without waiting, as long as you read the replies meanwhile. Times are RFC 3339,
and are kept to the millisecond.

| Request | What it does |
|-|-|
| `LOGIN token` | This comes first, and the reply names your station. |
| `LOG start end clock_error_ms [wander_ms]`, entries, `END` | This sends a log. The one reply is `OK saved`, `OK extended` or `OK duplicate`. |
| `FORGET start end` | This withdraws your logs that are wholly in that time, and says how many. |

    LOG 2027-01-02T19:00:00Z 2027-01-02T19:10:00Z 50
    TX 2027-01-02T19:00:05.000Z 900 5f3a91c2
    RX 2027-01-02T19:00:19.912Z W1RLY 0b77e4d0
    END

A log says that **your receiver was on from `start` until `end`, and that this is all you sent and
heard.** Send one even if nothing happened, and end it when the receiver goes off. Your logs may come in
any order, but can't overlap. It's always safe to send one again.
- `TX start airtime_ms frame` is a frame that you sent, key-up delay included. **If it's on the air as a
  log starts or ends, list it whole in each log that it touches.** A frame that crosses its log's start or
  end, as sent, is left out of your lost/counted figures, but is otherwise like any other.
- `RX time sender frame` is one that you heard, with the time at which it **ended**. For a digipeated
  frame, `sender` is the digipeater. Identical receptions in one log are all saved, but count as one in
  every report except `STATIONS`.
- `frame` is a checksum of the frame's bytes, up to 32 bits in hex. Everyone has to use the same kind,
  such as the AX.25 FCS.
- `clock_error_ms` is how far any time in the log may be off, including your TNC's delay. Too small a
  figure gives wrong answers, and too large a one leaves frames out.

## Refusals
A refusal is `ERR`, a reason and some advice. Unless the reason is `down`, nothing has changed.

| Reason | Why | What to do |
|-|-|-|
| `syntax` | A line is malformed or too long, or a log has too many entries. The connection is closed. | Mend the line whose number it gives, or split the log, and connect again. |
| `token` | No station has that token. The connection is closed. | Check it against the server's `TOKENS`. |
| `outside` | A reception is outside the log's span, or no part of a transmission is inside it. | Move the entry to the log that covers it. |
| `doubled` | Two of the log's transmissions overlap. | Check their airtimes, and list each frame once. |
| `echo` | The log lists hearing its own station. | Leave that line out, or name the digipeater that you heard. |
| `future` | The log ends more than a minute, plus its clock error, ahead of the server's clock. | Check your clock, and send the log once it has ended. |
| `overlap` | Another of your logs covers some of that time, and this isn't a longer copy of it. | Change the span, or `FORGET` the other log first. See also Growing logs. |
| `quota` | Your station has as many logs or entries as it may keep. | `FORGET` some old logs. |
| `full` | The server has no memory for the log, perhaps only while many others are arriving. | Keep it, and send it later, or once someone has used `FORGET` or the memory limit is raised. |
| `busy`, to `LOGIN` | Your station or the server has too many connections, or your address has tried too many wrong tokens. The connection is closed. | Close a connection, or try later. |
| `busy`, to a report | There was no time or memory for it. | Try later, ask for a shorter period, or raise the memory limit. |
| `down` | The server couldn't confirm the change, which may or may not have been saved. | Send it again later. |

## Limits
### Sizes and times
- A line may have 256 bytes. A clock error may be up to a minute, and an airtime up to ten minutes.
- A log may have 200,000 entries, and a station may keep 2,000,000 entries in 50,000 logs.
- A station may have 16 connections. One is closed after 15 idle minutes, or after a minute's silence
  inside a request.
- Two reports run at once, and a station's next one waits until its last has been sent. A report gets
  `ERR busy` if it waits two minutes for either turn, or then takes that long, including any wait for memory.

### Memory
The server keeps all the logs in memory. Set its limit as in `STET_MEMORY=1G TOKENS=… tmp/main …`, or
else it takes the container's limit or the whole machine's memory.

**Allow 80 MB for each million entries that you keep, and 150 MB more for each million in the longest
period that you'll report on.** A month of 20 busy stations is about 3.9 million entries. It fits in
320 MB, but allow 450 MB for reports on a week of it, and 900 MB for reports on all of it. Reports need
more if few stations hear each frame, and about three times as much in a club of two.

Logs may take 40% of the limit, at 32 bytes for each entry and 200 for each log. `STATIONS` and `FORGET`
go on working when that's full. Reports share what the logs leave of 55% of the limit, and one may take
three quarters of that. A report that needs more gets `ERR busy`, and the others carry on.

A folder that's too full for the limit still opens, and members can withdraw logs until new ones fit. But
if the logs take over about three quarters of the limit, requests may be cut off, and near the limit the
server won't start listening. Then start it with a higher limit until members have withdrawn some.

### Speed
`LINKS` takes about 3 seconds on that month, half a second on a week, and under 50 ms on an hour. Long
logs slow a short report, since each that reaches into the period is checked whole. Steady logs add about
half a second to a month. Extending the largest log takes about 0.1 s and writes 8 MB, and the disk space
of old copies is freed about once a minute.

A report may get `ERR busy` if one station lists tens of thousands of frames at one moment of its period,
or two stations each have that many set to one moment.

### What the reports can get wrong
- A pair that collides every time has no clear frames to compare, so it isn't in `COLLISIONS`. In `LINKS`,
  both have a high `lost_overlapped` at the relay, or are `deaf` if it has never heard either.
- An outsider's frame goes unnoticed if nobody decoded it, or if it ended after the lost one. So a busy
  channel can make a sound link look weak.
- A radio that sends under several SSIDs makes links look weak, unless everyone logs one name for it.
- Retries with a loose clock can make a link's loss look lower than it is. A wander helps.
- One member's loose clock can leave links between others `unrated`. `CLOCKS` shows whose it is.
- A wrong clock goes unnoticed where the receiver decoded nothing from that log. One that's so far off
  that receptions miss the sender's logs makes a link `weak`, and not `disputed`.
- A steady log is only set well if it shares frames with a good clock, since a set log doesn't pass its
  new error on. It inherits that clock's mistakes, and won't disagree with it.
- A fix goes by just the sender's log that covers the reception. If that leaves out a frame that was on
  the air as it began or ended, a retry can give a wrong fix, even if the neighboring log lists it.

## Growing logs
To keep the reports up to the minute, send your current log again as it grows. Each copy has **the same
start, clock error and wander, a later end, and all the entries so far,** and may add entries anywhere.
It gets the same checks as a new log, and the reply is `OK extended`. It then takes the shorter copy's
place for the reports, the quotas and `FORGET`, and a steady one is set afresh.
- Start a new log every hour or so, where the last one ended, since each copy is sent and written whole.
  Choose the clock error and wander for that length.
- If a frame is on the air at a copy's end, wait until you know its airtime, and list it whole. If you
  leave it for the next copy, you may be charged with a miss until that comes.
- If a reply is lost, send that copy again, or just the next one. A shorter copy that arrives after a
  longer one gets `ERR overlap`, and can be dropped.
- **If your newest copy is refused, you must act on it,** since later ones will be refused too. It gets
  `ERR overlap` if it leaves out or alters a saved entry. Then either `FORGET` the saved log and send the
  whole copy again, or start a new log where the last confirmed copy ended. `STATIONS` gives that time as
  `to`, if it's your latest log.

## Steady logs
A clock with no time server is soon seconds off, and a clock error that large hides its station's
collisions. But such a clock is steady for an hour or so. Adding `wander_ms`, from 0 to the clock error,
says that **all the log's times are fast by one unknown amount (negative if slow), give or take the
wander.** The server then works out that amount from the frames that the log shares with others.

To choose a wander, add how much your TNC's delay varies to how far your clock drifts during one log. A
clock that gains 2 s a day drifts 83 ms in an hour, so with 20 ms for the TNC, 110 is safe for hourly
logs. Too large a wander only leaves frames out, but too small a one gives a conflict or wrong answers.
To change it, `FORGET` the log first. Start a new log whenever your clock is put right.

A reception gives a *fix* if a log of its sender's surely covers it, and just one of that log's
transmissions has the same checksum and ends within the two clock errors together. If either log is
steady, it's then fast by the difference between the two times, give or take its own wander plus the
other's stated clock error. Its *range* is the amounts that every fix allows, within its own clock error.
Fixes go by the whole logs that are saved now, as they were sent.
- If the range is empty, the log is in *conflict*, and is used as sent.
- Otherwise `fast` is the range's middle, rounded down, and the new error is the range's top, less
  `fast`, plus the wander. The log is *set* if that's below its stated error, or else is used as sent.

Every report but `STATIONS` takes a set log with its times moved back by `fast`, and with the new error.
It keeps all its entries, but covers only the part of its moved span that's inside its span as sent. The
saved log doesn't change, and `FORGET` and the checks on a new log go by the times as sent.

## What's proved, and what's only tested
`stet prove --thorough` checks the proofs, and `stet test --thorough --scripts` runs the tests.

The proofs start from a request once it's been read, and stop at the figures and replies, before they're
put into words. They don't rule out a panic, or running out of memory. They take the logs at their word,
so a frame that none of its station's logs lists can cause a miss or a disagreement. They also trust
Stet's store and its check of a token, and start from an empty store or one that this server wrote.

### Proved of the reports
These hold for any period, by the whole saved logs, each as it's set or else as it was sent.
src/main_rules.stet ties what src/links.stet and src/survey.stet count to those logs.
- A station is graded as hearing another exactly when its own logs list that one in the period.
- A frame counts only if one of the receiver's logs surely covers it, and none of the receiver's
  transmissions could have overlapped it. It's then lost exactly when none of those logs could list it.
- A frame never counts if it crosses its log's start or end as sent, or if its log disagrees with the
  receiver's log of it. No other frame is left out for those reasons.
- A frame is clear only if no rival logged a transmission that could have overlapped it.
- A counted frame is held against a rival exactly when that rival logged a transmission that surely
  overlapped it, in a log that doesn't disagree with the receiver's log of the frame.
- A counted frame is overlapped exactly when it's held against a rival, or a member heard a rival's frame
  surely end during it, at a time that the rival's own logs don't surely cover. It's then never clear.
- A link's lost/counted figures take each of its sender's clear or overlapped frames once, and no others.
- A `good` link would still lose under a quarter if its repeated frames that were otherwise clear were
  added as lost. Finding which frames are repeated is only tested.
- Two stations are named in a collision only if their logged transmissions surely overlapped, and a frame
  was lost in an overlap. The figures shown are those of their links to that relay.

### Proved of setting
These proofs are in src/fixes.stet, src/clocks.stet and src/true_times.stet.
- A steady log's range is exactly the amounts that its fixes allow, whatever the period. It's set, in
  conflict or used as sent just as described above.
- The reports take each saved log in just one way, with each of its entries once, moved by `fast`, and no
  others. A reception that's listed several times is there once.
- If every log is honest, none is in conflict, and every time in a set log is truly within its new error.
  A log is honest if its times are within its clock error and wander, and it lists each of its station's
  frames that anyone heard end during it.

### Proved of the saved logs
These proofs are in src/state.stet, src/saving.stet and src/talk.stet.
- A log that's accepted is saved just as it was read, and no two of a station's logs overlap.
- No saved entry or time is lost, except by its own station's `FORGET`, which takes exactly the logs that
  are wholly in its span. Only a longer copy, with every entry of the shorter, can take a log's place.
- A log that's refused or is already saved changes nothing. After `ERR down`, it may have been saved.
- A well-formed log goes on to be saved if it isn't in the future, fits the quotas and the room for logs,
  and overlaps none of its station's logs but a shorter copy of itself. Counting against the quotas and
  the room is only tested.
- `FORGET` is never refused for lack of room. That it has the memory to run is only tested.
- Every change is made for the station whose token was checked on that connection, and touches no other
  station's logs. It's confirmed only after the store says that it's saved.

### Checked as it runs
Every change is also checked for overlapping logs, and for any edit but an extension. Each report checks
that its stations are distinct, that their logs are in order, and that each steady log has a range.

### Only tested
- The reports are compared with a plain model, on random channels and periods. That's what checks which
  frames are repeated, `heard=` and `unmatched=`, the grades beyond whether a link is heard, the thresholds
  for blame, that real collisions are found, the helpers, `CLOCKS`, and each report's lines and their order.
- The replies to `LOG`, `FORGET` and `STATIONS` are compared with a plain list of logs. Simulated crashes
  and races check that a change is made whole or not at all, and that a confirmed one survives.
- Tests with a greedy member, crowded logs or a full server check that the other members are still served,
  that each log is saved or gets `ERR full`, and that `STATIONS` and `FORGET` go on working.
- Examples check the parsing, the order of the refusals, the quotas, that a report gets the period that
  was asked for, that a wrong token is refused, and that nobody's replies depend on another's token.

The memory advice and the speeds were measured by hand, on simulated channels.
