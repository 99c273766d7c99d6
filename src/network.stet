// A simulated network that loses, delays and reorders messages. A seed repeats its choices.
import random

pub type Percent = Int where 0 <= it <= 100, "must be from 0 to 100"

pub const max_latency = 4  // In ticks, for a message that isn't held up.

// `number` makes messages that are due together arrive in the order in which they were sent.
type Packet<M> { due: Int, number: Int, message: M }

fn is_earlier<M>(a: Packet<M>, b: Packet<M>) -> Bool { (a.due, a.number) < (b.due, b.number) }

pub type Network<M> {
  rng: random.Rng,
  loss: Percent,
  in_flight: Heap<Packet<M>>,
  pub readonly now: Int = 0,
  pub readonly sent: Int = 0,
  pub readonly lost: Int = 0,
}

pub fn Network.new<M>(seed: Int, loss: Percent) -> Network<M> {
  claim result.messages().is_empty()

  Network { rng: random.new(seed), loss, in_flight: Heap<Packet<M>>() }
}

// Those that are on their way.
pub spec fn Network.messages(self) -> [M] { @in_flight.items().map(packet => packet.message) }

pub spec fn Network.carries(self, message: M) -> Bool {
  any carried in @messages() { identical(carried, message) }
}

// The message is held up for as many as `max_lag` more ticks. Returns false if it's lost.
pub fn Network.send(edit self, take message: M, max_lag: Int) -> Bool {
  require max_lag >= 0
  claim every carried in @messages() {
    identical(carried, old message) or (old self).carries(carried)
  }

  @sent += 1
  if @rng.below(100) < @loss {
    @lost += 1
    return false
  }

  due = @now + @rng.between(1, max_latency) + @rng.between(0, max_lag)
  @in_flight.push(Packet { due, number: @sent, message }, (a, b) => is_earlier(a, b))
  true
}

// Waits for the next message, however long that takes. Returns none if there are no more.
pub fn Network.receive(edit self) -> M? {
  // The network makes nothing up.
  claim if result is some(message) { (old self).carries(message) }
  claim every carried in @messages() { (old self).carries(carried) }

  packet = try @in_flight.pop((a, b) => is_earlier(a, b))
  @now = packet.due
  take packet.message
}

// Waits for the next message, or returns none when the deadline comes.
pub fn Network.receive_by(edit self, deadline: Int) -> M? {
  require deadline >= @now
  claim if result is some(message) { (old self).carries(message) }
  claim every carried in @messages() { (old self).carries(carried) }

  if @in_flight.peek() is some(packet) and packet.due <= deadline { return @receive() }
  @now = deadline
  none
}
