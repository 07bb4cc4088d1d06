// A make-believe channel, for tests. It writes the logs that its stations would keep.
import ./clubs { Member, member }
import ./sample_logs { Burst, call, hearing, log }
import ./timing { Span }

// Each frame takes a second, and each log claims a clock error of 20 ms.
pub type Channel {
  names: List<Text>,
  sent: List<Burst> = [],
  heard: Map<Text, List<Burst>> = Map(),
  now: Int = 10_000,
  pub fast_clocks: Map<Text, Int> = Map(),
}

pub fn Channel.new(members: Str) -> Channel { Channel { names: members.words().map(it => "{it}") } }

// Sends frames one after another, as in `send(10, "A>B,C")`, which B and C hear. Several frames at
// once are written "A>B C>", and then each starts `stagger` ms after the one before.
pub fn Channel.send(edit self, times: Int, frames: Str, stagger: Int = 300) {
  for _ in 0..times {
    for i, frame in frames.words().list() {
      (sender, receivers) = frame.cut('>')
      start = @now + i * stagger
      span = Span { start, end: start + 1000 }
      burst = Burst { sender: call(sender), span, frame: u32(@sent.size) }
      @sent.push(burst)
      for it in (receivers else "").split(',') { @heard.get_or_insert(it, []).push(burst) }
    }

    @now += 10_000
  }
}

pub fn Channel.members(self) -> List<Member> {
  @names.map(name => {
    fast = @fast_clocks.get(name) else 0
    sent = @sent.filter(it => it.sender == call(name)).map(it => it.moved(fast))
    heard = hearing(@heard.get(name) else [], late_by: fast)
    member(name, [log(sent, heard, Span { start: 0, end: @now })])
  })
}
