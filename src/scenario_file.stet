// Reads a scenario from text. README.md describes the lines.
import ./pacing
import ./quorums { Quorums }
import ./scenario {
  Member, OfficeId, Outage, Patience, PerSecond, Probability, Proposal, Rate, Scenario,
  longest_time,
}
import ./slot { ClientId, Node }

pub data Invalid { message: Text }

const longest_delay = 1h

type Milliseconds = Decimal(3)
type Seconds = Decimal(6)

// What the lines so far have said.
type Draft {
  voters: List<Member> = [],
  clients: List<Member> = [],
  coordinator: OfficeId? = none,
  nodes: Map<Text, Node> = Map.of_pairs([("coordinator", :coordinator)]),
  quorum_sizes: (Size, Size)? = none,
  offices: List<Text> = [],
  delays: Map<(OfficeId, OfficeId), Duration> = Map(),
  jitter: Duration? = none,
  loss: Probability? = none,
  outages: List<Outage> = [],
  timeout: Duration? = none,
  patience: Patience? = none,
  proposals: List<Proposal> = [],
  rates: Map<ClientId, Rate> = Map(),
}

pub fn parse(text: Str) -> Scenario {
  claim if succeeds { result.waits().timeout * 100 >= result.longest_round_trip() }
  claim if succeeds {
    pacing.is_in_range(result.waits().timeout, result.waits().patience)
  }

  // `lines` doesn't split at a carriage return that's by itself.
  with_line_feeds = text.replace("\r\n", "\n").replace("\r", "\n")
  var draft = Draft {}
  for index, line in with_line_feeds.lines() {
    if line.is_blank() or line.trim().starts_with("#") { continue }
    draft.add_line(line.words().list()) catch e { fail invalid("line {index + 1}: {e.message}") }
  }

  draft.finish()
}

fn Draft.add_line(edit self, words: [Str]) {
  // Names and values are printed in the report.
  if words.any(word => word.chars.any(char => char.is_unsafe_to_print())) {
    fail invalid("control characters aren't allowed")
  }

  match words {
    ["voter", name, office] => {
      @name_node(name, :voter(@voters.size))
      @voters.push(Member { name, office: @office(office) })
    }
    ["client", name, office] => {
      @name_node(name, :client(@clients.size))
      @clients.push(Member { name, office: @office(office) })
    }
    ["coordinator", office] => {
      id = @office(office)
      set_once(edit @coordinator, id)
    }
    ["delay", from, to, time] => @add_delay(from, to, parse_delay(time))
    ["propose" | "urgent", time, name, _, ..] => {
      client = @client(name)
      (text, is_urgent) = (words[3..].join(" "), words[0] == "urgent")
      @proposals.push(Proposal { at: parse_time(time), client, text, is_urgent })
    }
    ["rate", name, number] => @add_rate(name, parse_rate(number))
    ["quorums", "fast", fast, "classic", classic] => {
      set_once(edit @quorum_sizes, (parse_size(fast), parse_size(classic)))
    }
    ["jitter", time] => set_once(edit @jitter, parse_delay(time))
    ["loss", percent] => set_once(edit @loss, parse_percent(percent))
    ["timeout", time] => set_once(edit @timeout, parse_time(time))
    ["patience", time] => set_once(edit @patience, parse_patience(time))
    ["down", name, "from", from] => @add_outage(name, parse_time(from), none)
    ["down", name, "from", from, "until", until] => {
      @add_outage(name, parse_time(from), parse_time(until))
    }
    else => {
      form = form_after(words[0]) else fail invalid("no line can begin with \"{words[0]}\"")
      fail invalid("expected \"{words[0]} {form}\"")
    }
  }
}

table form_after(keyword: Str) -> Str? {
  "voter" or "client"                 => "NAME OFFICE"
  "coordinator"                       => "OFFICE"
  "delay"                             => "OFFICE OFFICE TIME"
  "propose" or "urgent"               => "TIME CLIENT VALUE"
  "rate"                              => "CLIENT NUMBER"
  "quorums"                           => "fast SIZE classic SIZE"
  "jitter" or "timeout" or "patience" => "TIME"
  "loss"                              => "PERCENT"
  "down"                              => "NAME from TIME [until TIME]"
  else                                => none
}

fn Draft.name_node(edit self, name: Str, node: Node) {
  if @nodes.has(name) { fail invalid("the name {name} is taken") }
  @nodes[name] = node
}

fn Draft.node(self, name: Str) -> Node {
  @nodes.get(name) else fail invalid("no line above this one declares {name}")
}

fn Draft.client(self, name: Str) -> ClientId {
  :client(id) = @node(name) else fail invalid("{name} isn't a client")
  id
}

// An office is declared by being mentioned.
fn Draft.office(edit self, name: Str) -> OfficeId {
  if @offices.find_where(office => office == name) is some(id) { return id }
  @offices.push(name)
  @offices.size - 1
}

fn Draft.add_delay(edit self, from: Str, to: Str, delay: Duration) {
  a = @office(from)
  b = @office(to)
  if @delays.has((a, b)) { fail invalid("{from} and {to} already have a delay") }
  @delays[(a, b)] = delay
  @delays[(b, a)] = delay
}

fn Draft.add_rate(edit self, name: Str, rate: Rate) {
  client = @client(name)
  if @rates.has(client) { fail invalid("{name} already has a rate") }
  @rates[client] = rate
}

fn Draft.add_outage(edit self, name: Str, from: Duration, until: Duration?) {
  node = @node(name)
  if node is :client(_) { fail invalid("only a voter or the coordinator can be down") }
  if until is some(end) and end <= from { fail invalid("an outage has to end after it starts") }
  @outages.push(Outage { node, from, until })
}

fn Draft.finish(take self) -> Scenario {
  if @voters.is_empty() { fail invalid("there are no voters") }
  if @clients.is_empty() { fail invalid("there are no clients") }
  coordinator = @coordinator else fail invalid("there's no coordinator")
  quorums = @quorums()
  count = @offices.size
  delays = List.filled_by(count, from => List.filled_by(count, to => @delay(from, to)))
  scenario = Scenario {
    voters: @voters,
    clients: @clients,
    coordinator,
    quorums,
    offices: @offices,
    delays,
    jitter: @jitter else 0ms,
    loss: @loss else 0.0,
    outages: @outages,
    given_timeout: @timeout,
    given_patience: @patience,
    proposals: @proposals,
    rates: @rates,
  }

  scenario.check_timeout() catch e {
    least = Milliseconds.units(e.shortest.micros()).text().without_trailing_zeros()
    fail invalid("the timeout is too short: with these delays, it has to be at least {least}ms")
  }

  scenario
}

fn Draft.quorums(self) -> Quorums {
  (fast, classic) = @quorum_sizes else return Quorums.usual(@voters.size)
  Quorums.new(@voters.size, fast, classic) catch refusal {
    voters = @voters.size.with_noun("voter", "voters")
    fail invalid(
      "quorums of fast {fast} and classic {classic} are refused for {voters}: {refusal.reason}"
    )
  }
}

fn Draft.delay(self, from: OfficeId, to: OfficeId) -> Duration {
  if @delays.get((from, to)) is some(delay) { return delay }
  if from == to { return 0ms }
  fail invalid("there's no delay between {@offices[from]} and {@offices[to]}")
}

fn set_once<T>(edit setting: T?, take value: T) {
  if setting is not none { fail invalid("an earlier line has already set this") }
  setting = value
}

fn parse_time(word: Str) -> Duration {
  micros =
    parse_micros(word) else fail invalid("expected a time such as 38ms or 1.5s, not \"{word}\"")
  if not (0 <= micros <= longest_time.micros()) {
    fail invalid("{word} isn't between 0ms and a year")
  }

  micros * 1us
}

fn parse_micros(word: Str) -> Int? {
  if word.strip_suffix("ms") is some(number) { return Milliseconds.read(number)?.units }
  Seconds.read(try word.strip_suffix("s"))?.units
}

fn parse_delay(word: Str) -> Duration {
  delay = parse_time(word)
  if delay > longest_delay { fail invalid("a delay can't be more than an hour") }
  delay
}

fn parse_patience(word: Str) -> Patience {
  patience = parse_time(word)
  if patience == 0ms { fail invalid("a client has to wait for more than 0ms") }
  patience
}

fn parse_rate(word: Str) -> Rate {
  if PerSecond.read(word) is some(number) and Rate.of(number) is some(rate) { return rate }
  fail invalid("expected a rate from 0.001 to 100000, with up to three decimals, not \"{word}\"")
}

fn parse_size(word: Str) -> Size {
  if word.to_int() is some(number) and Size.of(number) is some(size) { return size }
  fail invalid("expected a number of voters, not \"{word}\"")
}

fn parse_percent(word: Str) -> Probability {
  if word.strip_suffix("%")?.to_float() is some(percent)
      and Probability.of(percent / 100.0) is some(loss) {
    return loss
  }

  fail invalid("expected a share from 0% to 100%, not \"{word}\"")
}

fn invalid(take message: Text) -> Invalid { Invalid { message } }
