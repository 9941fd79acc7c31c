# Fast Votes and Collisions

Would skipping the leader speed up decisions among your offices? This command simulates Fast Paxos on
your delays and your proposals, to help you find out.

Each decision fills a numbered slot. Clients send their proposals straight to the voters, and win a slot
in one round trip if an enlarged quorum, the fast quorum, agrees. If proposals collide and the votes
split, a coordinator recovers the slot in a classic round, and the losers try another slot. The command
also plays the same proposals through a Multi-Paxos leader, and says which way was quicker.

## A first run

A scenario says where the nodes are, how far apart their offices are, and who proposes what. This is the
whole of scenarios/coasts.txt, in which two clients propose at the same moment:

    voter e1 east
    voter e2 east
    voter w1 west
    voter w2 west
    client ann east
    client bob west
    coordinator hub

    delay east west 30ms
    delay east hub 10ms
    delay west hub 40ms

    propose 0ms ann tea
    propose 0ms bob coffee

Build the command and run it from the project's top folder:

    stet build
    tmp/main scenarios/coasts.txt

The report first shows each slot's votes and the coordinator's reasoning:

    Slot 0: #1 wins in classic round 1
      ann proposes #1: tea
      bob proposes #2: coffee
      Votes in the fast round, where 3 must agree:
        2 for #1: e1, e2
        2 for #2: w1, w2
      ...
      At 120.0ms the coordinator picks #1, going by these reports:
        voted for #1: e1, e2
        voted for #2: w1
        not heard from: w2
        #1 can have at most 3 of the 3 fast votes needed.
        #2 can have at most 2 of the 3 fast votes needed.
        For all that these reports show, #1 could have won the fast round, so it is kept.

Then it gives the latency of your schedule, of a lone proposal from each client, and of random
schedules at rising rates. Here, skipping the leader pays at five proposals a second, and not at ten:

      Per second  Slots split  Slots recovered  Fast mean      p95  Leader mean     p95           Quicker
      0.2                0.6%             0.6%     61.7ms   60.0ms       80.0ms  80.0ms    fast by 18.3ms
      ...
      5                  6.1%             6.1%     77.8ms  220.0ms       80.0ms  80.0ms     fast by 2.2ms
      10                12.5%            12.5%     96.2ms  220.0ms       80.0ms  80.0ms  leader by 16.2ms
      ...

## Writing a scenario

A scenario has one statement on each line, and a line that begins with `#` is a comment. A time
looks like `38ms` or `1.5s`. Declare a node above the lines that name it. A line ends at a line feed,
a carriage return, or a carriage return and then a line feed, which count as one. A refusal's line
number counts them all.

For a larger scenario, with five offices, see scenarios/offices.txt. This page calls it the sample.

| Line | Meaning |
|-|-|
| `voter NAME OFFICE` | A voter. At least one is needed. |
| `client NAME OFFICE` | A client. At least one is needed. |
| `coordinator OFFICE` | Where the coordinator is, and the leader that it's compared with. |
| `delay OFFICE OFFICE TIME` | The one-way delay, needed for each pair. Within an office, it's 0ms unless given. |
| `propose TIME CLIENT VALUE` | A proposal. The value is the rest of the line. |
| `urgent TIME CLIENT VALUE` | An [urgent proposal](#urgent-proposals). Both kinds are numbered together, in the order of their lines. |
| `rate CLIENT NUMBER` | A client's proposals per second, from 0.001 to 100000 with up to three decimals. If there are rates, random schedules draw clients in proportion to them, and never one without. |
| `quorums fast SIZE classic SIZE` | By default, classic is a majority, and fast is the smallest safe size beside it. |
| `jitter TIME` | Each message takes up to this much longer. |
| `loss PERCENT` | The share of messages that are lost, such as `2%`. |
| `down NAME from TIME [until TIME]` | An outage of a voter, or of `coordinator`. |
| `timeout TIME` | How often a waiting client asks again, and calls on the coordinator. By default, 1ms over the longest round trip between nodes of different kinds. |
| `patience TIME` | How long a client waits on one slot before it gives up. By default, 60s or 10 timeouts, whichever is longer. |

A client that has waited long asks less often. Each time that it asks, its next timeout comes after
the scenario's timeout, or after a hundredth of the time that it has waited (rounded down to whole
microseconds), whichever is longer. Without a leader, that's the time on this slot, so a loser starts
afresh. Through a leader, it's the time on the whole proposal.

A timeout under a hundredth of the longest round trip is refused. That's the round trip that the
default timeout uses, jitter included. The message gives the shortest timeout that would be accepted,
which is `2.28ms` for the sample.

## Options

| Option | Effect |
|-|-|
| `--brief` | Leaves out the slots. |
| `--plan` | Prints a [plan](#plans) in place of the report. |
| `--recovery coordinated` | Reuses the fast votes as promises, which can save the first recovery a round trip. |
| `--samples N` | Proposals in each random schedule: 1,000 by default, and up to 100,000. |
| `--seed N` | Picks the jitter, the losses and the random schedules. |
| `--survive N` | With `--plan`, keeps only setups whose classic quorum can be met with N voters down. The default is the most that a majority survives, and more is refused. |

With no file, the command reads standard input. It exits with 1 if the scenario or the plan is refused,
2 for a wrong option or an unreadable file, and 3 if the report can't be written.

## Reading the figures

A slot counts as split if the fast round had votes for two or more proposals, and none of them got a
fast quorum. That goes by the votes that were cast, whoever heard them, and whether or not recovery
followed. A slot counts as recovered if the coordinator opened a classic round, after a split or a
timeout. So if many more slots are recovered than split, look to the timeout or the loss, and not to
contention.

The p95 is the shortest time that covers 95% of the proposals. The means and the p95s leave out any
proposal that either way gave up on, and a note says so. Where the two gave up on different numbers, the
verdict names the one that gave up on fewer, in place of the quicker one. That's
`Fewer given up: leader.` after the schedule's means, and `fewer given up: leader` in a row.

The rising rates run from about one proposal in 100 round trips to about five in each. That's the longest
round trip, and one under 0.05ms counts as 0.05ms, so they never pass 100,000 per second. If there are
`rate` lines, clients without one don't count towards that round trip, in a report or a plan. They still
count for the default timeout and the shortest that's accepted.

## Urgent proposals

Write `urgent` in place of `propose` to put a proposal first, and compare the two reports to see what
that costs the others. In the sample with coordinated recovery, mira's second proposal loses two slots
and takes 461.2ms. With `urgent 3010ms mira set price 9`, its first slot goes like this:

    Slot 3: #6 wins in classic round 1
      vera proposes #4: set price 10
      omar proposes #5: set price 12
      mira proposes #6 (urgent): set price 9
      ...
        Nothing can have won, so any value is safe. #6 is urgent, so it goes first.

It now takes 197.1ms, while vera's goes from 176.9ms to 510.3ms, and omar's from 270.5ms to 371.5ms.

- If any value is safe, and the coordinator's reports show a vote for an urgent proposal, it picks that
  one. Among several, it picks the one with the most reported votes, and a tie goes to the first voter's.
  The reasoning only mentions urgency where it changed the pick.
- **An urgent proposal can still lose.** If the reports leave room for another to have won the fast
  round, or show an earlier classic round, the coordinator keeps that value, or the slot could be
  decided twice. That happens to mira's with classic recovery. It's still urgent in the next slot.
- Voters, clients and the leader treat it like any other, so another can also beat it in the fast round.
- Random schedules have no urgent proposals. A plan on your schedule plays them as urgent in every fast
  setup.

## Plans

The report tries one setup. A plan tries them all on your own traffic, which `rate` lines describe:

    rate omar 0.1
    rate dara 0.05
    rate taro 0.25
    rate mira 0.1

The file scenarios/traffic.txt is the sample with those in place of its schedule.
`tmp/main scenarios/traffic.txt --plan` prints:

    Setups for 1,000 proposals at 0.5 per second, best first:
      Setup                                                    Gave up     Mean      p95
      fast in virginia, quorums 4 and 3, coordinated recovery        0  154.0ms  192.4ms
      fast in dublin, quorums 4 and 3, coordinated recovery          0  154.2ms  192.0ms
      ...
      leader in virginia                                             0  160.7ms  195.6ms
      ...
      fast in mumbai, quorums 5 and 3, classic recovery              0  222.8ms  227.0ms
      Quicker: fast by 6.7ms.

    Latency as contention grows, with 1,000 proposals at random times in each row:
      Per second  Slots split  Slots recovered  Fast mean      p95  Leader mean      p95            Quicker
      ...
      0.5                0.7%             0.7%    154.0ms  192.4ms      160.7ms  195.6ms      fast by 6.7ms
      1                  2.4%             2.4%    160.9ms  224.3ms      160.7ms  195.7ms    leader by 0.2ms
      ...

So skipping the leader pays for this traffic, until it doubles.

- The traffic is `--samples` proposals at random times, at the sum of the rates. With no rates, it's
  the scenario's schedule, and with neither, the plan is refused. Jitter, loss and outages apply.
- With rates, the traffic can end before an outage begins. A line before the verdict then counts the `down`
  lines that begin strictly later than the last proposal, as in
  `Outages that begin after the last proposal is sent: 2.` More samples reach later outages.
- Every office that the scenario names gets a leader, and a fast setup for each recovery mode and each
  fast quorum size, with the smallest classic size that's accepted beside it. The scenario has to be
  acceptable as it stands, but `coordinator`, `quorums`, `--recovery` and `--brief` don't narrow the plan.
- A default timeout or patience is worked out afresh for each office. An office where your own timeout
  would be refused is left out, and a line says so.
- The mean and p95 cover the proposals that a setup won. The best has the fewest given up, then the
  lowest mean, then the lowest p95, both as printed. Ties go to a leader, then the office named first,
  then the smaller fast quorum, then classic recovery.
- One line compares the best fast setup with the best leader, by how many they gave up, or else by their
  means. With rates, the table of rising rates follows for those two, with no outages.

Each setup is a run of its own. The plan above takes under a second, and about a minute with
`--samples 100000`. Rates so high that all the proposals are in flight together take ten times as long
or more at that size.

## Limits

- Latency ignores the order of the slots. A client's later proposal can take an earlier slot, and a
  system that applies slots in order would wait longer than the report says.
- A close verdict can turn with the seed, so try a few. With the rates in scenarios/traffic.txt doubled,
  a plan says fast for 6 of the seeds from 1 to 20.
- Many samples take time and memory. The sample's report with `--samples 100000` takes about half a
  minute and 0.8GB.
- An urgent proposal can keep losing for as long as a nearer client stays busy.

## What's proved and what's only tested

The three rules of SPEC.md are proved of the code that the simulation runs:

1. **Each slot decides at most one value.** That value was proposed for it, and no node learns another.
2. **Recovery always keeps a value that could have won the fast round.** It never asks for another value
   while one has won that round, or still could.
3. **Quorum sizes are refused unless any two fast quorums and any classic quorum must share a voter.**
   They're accepted exactly when neither exceeds the voters, 2 × fast + classic > 2 × voters, and classic
   is a majority.

These hold for any number of voters, however messages are delayed, reordered, repeated or lost, whenever
the coordinator crashes, and whichever proposals are urgent. They assume that a voter never forgets a
vote or a promise, and that the coordinator never forgets a slot's round number.

Parts of the rest are proved too. `stet prove --list-claims` gives the exact claims.

| Subject | What's proved | What's only tested |
|-|-|-|
| A run | No proposal is decided in two slots, and a client only counts a real win. | Every proposal wins in the end, if outages end and its client is patient enough. |
| Recovery's pick | Given the voters' reports, urgency changes a pick only where any value is safe. There the most votes win, among the urgent proposals if any has a vote. | The coordinator passes on the right reports and urgent proposals, and follows the pick. |
| Waiting | No accepted timeout is under a hundredth of the longest round trip. The rule for asking again allows at most 3,000 timeouts in one wait. | That round trip is found correctly, and clients follow the rule. |
| A slot's story | The list of votes, the winner and whether the slot split all match the votes that were cast. | The printed story matches those, and its reasoning is true. |
| Latency | Given how each proposal fared, the means and the p95s are right, and no verdict favors the way that gave up on more. | Each proposal's latency is right, and so is the gap that a verdict gives. |
| A plan | It has every allowed setup exactly once, best first. The two that it compares are the best of their kinds. | Every setup plays the same traffic, and each row comes from the right run. |
| Random schedules | If there are rates, a client without one is never drawn. No rising rate is over 100,000 per second. | Clients are drawn in proportion to their rates, and the rising rates span their range. |

Everything else is only tested. That includes the rest of reading a scenario, the network's timing, all
of the printed text, and that the same scenario and options give the same report. Many of the tests play
random faulty networks, and the scripts in test/ run large scenarios through the built command.

The proofs rely on two things that are checked as the command runs: the network only delivers messages
that were sent, and a run without a leader starts each proposal only once. If either failed, the command
would panic and print no report.

## The code

| In src/ | Job |
|-|-|
| messages, quorums, voter, learner, recovery, coordinator, client | The rules that each node follows. |
| slot, safety, safety_lemmas | One slot's nodes together, and the proof that they agree. |
| pacing | How often a waiting client asks, and the proof that it times out at most 3,000 times. |
| scenario, scenario_file | The input, and the timeout and patience that follow from it. |
| traffic | The schedule that a run plays, and the random numbers that go with it. |
| network, downtime, cluster, fast_run, leader_run, outcome | The simulation. |
| placement | The proof that no proposal is decided in two slots. |
| latency, lone, contention | The means and verdicts, the lone proposals and the rising rates. |
| setups, plan | The setups that a plan tries, and their ranking. |
| main, report, slot_report, latency_report, plan_report, wording | The command and what it prints. |

A rule's tests are beside its module, including those that run the whole command. The verdicts' are in
latency_report.tests. urgent.tests follows urgent proposals through the command, whole_reports.tests has
reports to the letter, and the shared helpers are in command.tests and worlds.tests.

Run `stet prove --thorough` and `stet test --thorough --scripts` to check a change.
slow/largest_plan.sh, which plans 100,000 proposals, is run by hand.
