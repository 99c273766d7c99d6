// Sends the numbers below `count`, and returns those that arrive, in order of arrival.
fn arrivals(seed: Int, loss: Percent, count: Int, max_lag: Int) -> List<Int> {
  var network = Network.new<Int>(seed, loss), arrived = List<Int>()
  for number in 0..count { _ = network.send(number, max_lag) }
  while network.receive() is some(number) { arrived.push(number) }

  expect network.sent == count and network.lost == count - arrived.size
  expect network.now <= max_latency + max_lag
  arrived
}

test "with no loss, every message arrives once" (seed: Int, max_lag: u8) {
  expect arrivals(seed, 0, 20, max_lag).sorted() == List.filled_by(20, number => number)
}

test "messages are lost at the given rate, and reordered" {
  expect arrivals(1, 100, 1000, 0).is_empty()
  arrived = arrivals(1, 30, 1000, 0)
  expect 650 <= arrived.size <= 750 and not arrived.is_sorted()
}

test "a seed repeats a run" {
  expect arrivals(1, 30, 50, 9) == arrivals(1, 30, 50, 9)
  expect arrivals(1, 30, 50, 9) != arrivals(2, 30, 50, 9)
}

test "a message waits for its time" {
  var network = Network.new<Int>(1, 0)
  expect network.send(7, 0)
  expect network.receive_by(0) is none
  expect network.receive_by(max_latency) == 7
  expect network.receive_by(50) is none and network.now == 50
}

test "messages that are due together arrive in the order in which they were sent" (seed: Int) {
  var network = Network.new<Int>(seed, 0), arrived = List<(Int, Int)>()
  for number in 0..20 { _ = network.send(number, 0) }
  while network.receive() is some(number) { arrived.push((network.now, number)) }

  expect arrived.size == 20 and arrived == arrived.sorted()
}
