# Stations That Can't Hear Each Other

A TCP server for a packet radio club. Members forward logs of what they sent and heard. The server
matches them, and reports weak and one-way links, pairs of stations that transmit over each other at
a relay, and stations that are well placed to help.

## Try it
Build it and start it, with a token for each member's station. The logs are saved in `./data`, or in
the folder that `--data` names.

    stet build
    TOKENS=K1ANN:demo-token-K1ANN,K1BOB:demo-token-K1BOB,W1RLY:demo-token-W1RLY \
      tmp/main --listen 127.0.0.1:7300

In another terminal, send the three logs in demo/, and ask for the reports:

    for call in K1ANN K1BOB W1RLY; do
      demo/send.py 127.0.0.1 7300 demo-token-$call < demo/$call.txt
    done
    printf 'WEAK\nCOLLISIONS\nHELPERS\n' | demo/send.py 127.0.0.1 7300 demo-token-K1ANN

The last command prints:

    OK K1ANN
    OK 1
    W1RLY>K1BOB weak reverse=good heard=8 lost_clear=4/12 lost_overlapped=0/0
    OK 1
    K1ANN+K1BOB hidden at=W1RLY links=deaf,deaf lost_clear=0/12,1/12 lost_together=6/6,6/6
    OK 3
    K1ANN>K1BOB collides via=none
    K1BOB>K1ANN collides via=W1RLY:92%
    W1RLY>K1BOB weak via=none

So Ann and Bob can't hear each other, and whenever they overlap, the relay loses both frames.

For real use, make each token with `openssl rand -hex 16`. Tokens travel in the clear, so use a
tunnel on a network that you don't trust, and never send one over the air.

## The protocol
Requests are lines of words. Each gets `OK …` or `ERR reason advice`, and a report is `OK n` and then
n lines. Times are RFC 3339, and are kept to the millisecond.

| Request | What it does |
|-|-|
| `LOGIN token` | Comes first. The reply names your station |
| `LOG start end clock_error_ms`, entries, `END` | Sends a log. The one reply is `OK saved` or `OK duplicate` |
| `FORGET start end` | Withdraws your logs that are wholly in that time, and says how many |
| `STATIONS` | Lists what each station has sent in |
| `LINKS`, `WEAK`, `ONEWAY` | Lists the whole map, its weak links, or those that are heard in one direction only |
| `COLLISIONS` | Lists the pairs that collide, at each relay, by most frames lost |
| `HELPERS` | Lists the paths in trouble, and who could relay for each |

The last five cover all the logs, or a period, as in `WEAK 2027-01-02T00:00:00Z 2027-01-03T00:00:00Z`.

### Logs
    LOG 2027-01-02T19:00:00Z 2027-01-02T19:10:00Z 50
    TX 2027-01-02T19:00:05.000Z 900 5f3a91c2
    RX 2027-01-02T19:00:19.912Z W1RLY 0b77e4d0
    END

A log says that **your receiver was on from `start` until `end`, and that this is all you sent and
heard.** Send one even if nothing happened, and end it when the receiver goes off. Your logs may come
in any order, but can't overlap. It's always safe to send one again.
- `TX start airtime_ms frame` is a frame that you sent, key-up delay included. It has to be wholly
  inside the log.
- `RX time sender frame` is one that you heard, with the time at which it **ended**. `sender` is the
  station that transmitted it, so for a digipeated frame it's the digipeater.
- `frame` is a checksum of the frame's bytes, up to 32 bits in hex. Everyone has to use the same one,
  such as the AX.25 FCS.
- `clock_error_ms` is how far any time in the log may be off, including your TNC's delay. Be honest:
  too large a figure only leaves frames out, but too small a one gives wrong answers.

`ERR syntax` gives the line's number, and closes the connection. After `ERR down`, send the log again.
A log may have 200,000 entries, and a station may keep 2,000,000 entries in 50,000 logs.

### Reports
A frame counts for a receiver only if one of its logs surely covers the whole frame and it surely
wasn't transmitting. The frame is *overlapped* if another member that the receiver has heard was surely
sending too, and *clear* if none could have been. Losses are shown as missed/counted.

A link `A>B` is A as heard at B. `heard` is all that B logged from A, and `reverse` is `B>A`'s grade.

| Grade | Meaning |
|-|-|
| `good`, `weak` | Heard, with 10 or more clear frames. It's weak if a quarter or more of those were lost |
| `deaf` | Never heard, in 10 or more clear frames. A link is one-way if it's heard and its reverse is deaf |
| `unrated`, `unknown` | Heard, or not heard, with too few clear frames to say more |
| `disputed` | At least 5% of the frames that B logged while A was logging aren't in A's logs at those times. Check both clocks |

A pair `A+B` collides at a relay if either loses clearly more there when they overlap than in the
clear. Each pair of figures is A's and then B's, and `links` is `A>B` and then `B>A`. The pair is
`hidden` if both of those are deaf and `half_hidden` if one is, or else `weak_link`, `in_range` or
`unknown`.

A path is in trouble if it's `weak`, the deaf side of a `one_way` link, or a weak or deaf one between
a pair that `collides`. `via` lists up to three stations that have a good link from its sender and a
good link to its receiver, with the share of clear frames that would get through both hops.

## What's proved
These are about the analysis of any set of logs. "Surely" means whatever the clocks' offsets were,
within the errors that the logs state.
- A station is graded as hearing another only if its own logs list a frame from that one.
- A frame counts as heard or lost only if one of the receiver's logs surely covers it, and none of the
  receiver's logged transmissions could have overlapped it. A frame is set aside as "off" or
  "transmitting" only when one of those fails.
- Two stations are named in a collision only if each logged a transmission, and those surely overlapped.

The rest is only tested. That includes parsing, choosing and cutting the logs for a period, that
each frame goes to the right link and the counts are exact (against a plain model and random
channels), the thresholds for grades and blame, that real collisions are found, the helpers, the
reports' wording, tokens, quotas, and that a confirmed log survives a crash. That a station's logs
never overlap is checked on every change.

A month of a simulated 20-station channel (3.7 million entries) takes about 3 seconds and 320 MB to
report on.
