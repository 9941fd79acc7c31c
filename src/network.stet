// A simulated clock, and a network that delays and loses messages.
import random
import ./downtime { Downtime }
import ./scenario { Scenario }
import ./slot { Node }

pub type Network<Event> {
  pub readonly now: Duration,
  scenario: read Scenario,
  downtime: Downtime,
  queue: Heap<Scheduled<Event>>,
  next_number: Int,
  rng: random.Rng,
}

// Events that are due together happen in the order that they were scheduled.
type Scheduled<Event> { at: Duration, number: Int, event: Event }

fn is_before<Event>(a: Scheduled<Event>, b: Scheduled<Event>) -> Bool {
  (a.at, a.number) < (b.at, b.number)
}

pub fn Network.new<Event>(scenario: read Scenario, take rng: random.Rng) -> Network<Event> {
  Network {
    now: 0ms,
    scenario,
    downtime: Downtime(scenario.outages),
    queue: Heap(),
    next_number: 0,
    rng,
  }
}

pub fn Network.schedule(edit self, at: Duration, take event: Event) {
  require at >= @now

  @queue.push(Scheduled { at, number: @next_number, event }, (a, b) => is_before(a, b))
  @next_number += 1
}

// Schedules a message's arrival, unless it's lost on the way or finds its node down.
pub fn Network.send(edit self, from: Node, to: Node, take arrival: Event) {
  if @rng.chance(@scenario.loss) { return }

  jitter = @rng.between(0, @scenario.jitter.micros()) * 1us
  at = @now + @scenario.delay(from, to) + jitter
  if not @downtime.is_down(to, at) { @schedule(at, arrival) }
}

// Moves the clock on to the next event.
pub fn Network.next(edit self) -> Event? {
  next = try @queue.pop((a, b) => is_before(a, b))
  @now = next.at
  take next.event
}
