# Notes

## Open questions
SPEC.md is a short brief, so these were decided without the owner.
- **How good are the members' clocks?** Each log states how far its times may be off. A frame is
  left out of the figures whenever that error leaves room for doubt.
- **How does the server know that a receiver was on?** A log covers a span of time, and vouches that
  the receiver was on throughout. At any time without a log, it's taken to be off.
- **Is there more than one channel?** One server is one channel.
- **Who may send and read?** Each station has a token. It can send only its own logs, and can read
  every report.

## Rules that must always hold
1. Hearing a station never implies being heard by it.
2. A receiver that was off or transmitting is never charged with a miss.
3. Two stations are blamed for a collision only when their transmissions overlapped in time.
4. A log counts whole or not at all, and sending it again never counts it twice.
5. A log that the server has confirmed is never lost, unless its station withdraws it.
6. Nobody can send or withdraw another station's logs.
