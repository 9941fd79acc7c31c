import ./scenario_file

const nodes = "voter v oslo\nclient c lima\ncoordinator oslo\ndelay oslo lima 10ms\n"

// Sends numbered messages from the client to the voter, and returns them as they arrive.
fn arrivals(settings: Str, count: Int) -> List<(Duration, Int)> {
  scenario = scenario_file.parse(nodes + settings)
  var network = Network<Int>(scenario, random.new(1))
  for number in 0..count { network.send(:client(0), :voter(0), number) }

  var arrived = List<(Duration, Int)>()
  while network.next() is some(number) { arrived.push((network.now, number)) }
  arrived
}

test "messages that are due together keep their order" {
  expect arrivals("", 20) == List.filled_by(20, number => (10ms, number))
}

test "jitter adds to the delay, and reorders messages" {
  arrived = arrivals("jitter 5ms", 100)
  expect arrived.size == 100 and arrived.is_sorted()
  expect arrived.all(((at, _)) => 10ms <= at <= 15ms)
  expect not arrived.map(((_, number)) => number).is_sorted()
}

test "the given share of messages is lost" {
  expect 700 < arrivals("loss 25%", 1000).size < 800
  expect arrivals("loss 100%", 1000).is_empty()
}

test "a node misses what arrives while it's down" {
  expect arrivals("down v from 10ms", 1).is_empty()
  expect arrivals("down v from 0ms until 10ms", 1).size == 1
  expect arrivals("down coordinator from 0ms", 1).size == 1
}
