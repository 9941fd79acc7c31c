# Fast Votes and Collisions

Would skipping the leader speed up decisions among your offices? This command simulates Fast Paxos
on your delays and your schedule of proposals. Clients send straight to the voters, and win in one
round trip if a fast quorum agrees. If the votes split, a coordinator runs a classic round, and the
losers try another slot. The same schedule is also played through a Multi-Paxos leader, to compare.

    stet build
    tmp/main scenarios/offices.txt
    tmp/main scenarios/offices.txt --brief --recovery coordinated --seed 7

The report shows each slot's votes and the coordinator's reasoning:

    Slot 1: #3 wins in classic round 1
      taro proposes #2: deploy v2
      dara proposes #3: freeze deploys
      Votes in the fast round, where 4 must agree:
        3 for #2: oregon, tokyo, mumbai
        2 for #3: virginia, dublin
      ...
      At 1237.0ms the coordinator picks #3, going by these reports:
        voted for #3: virginia, dublin
        voted for #2: oregon
        not heard from: tokyo, mumbai
        #3 can have at most 4 of the 4 fast votes needed.
        #2 can have at most 3 of the 4 fast votes needed.
        For all that these reports show, #3 could have won the fast round, so it is kept.

Then it gives the latency of your schedule, of a lone proposal from each client, and of random
schedules at rising rates. In the sample, skipping the leader stops paying by one proposal a second:

    Per second  Slots split  Slots recovered  Fast mean       p95  Leader mean      p95            Quicker
    0.05               0.3%             0.3%    150.1ms   191.6ms      159.3ms  215.8ms      fast by 9.2ms
    ...
    0.5                1.2%             1.2%    156.2ms   192.3ms      159.3ms  215.6ms      fast by 3.1ms
    1                  2.2%             2.2%    165.2ms   285.1ms      159.3ms  215.5ms    leader by 5.9ms
    ...
    20                73.7%            73.7%    778.7ms  2515.8ms      159.4ms  215.7ms  leader by 619.3ms

A slot counts as split if the fast round had votes for two or more proposals, and none of them got a
fast quorum. That goes by the votes that were cast, whoever heard them, and whether or not recovery
followed. A slot counts as recovered if the coordinator opened a classic round, after a split or a
timeout. So if many more slots are recovered than split, look to the timeout or the loss, and not to
contention.

The means leave out any proposal that either way gave up on. So where the two gave up on different
numbers, the verdict names the one that gave up on fewer, in place of the quicker one. That's
`Fewer given up: leader.` after the schedule's means, and `fewer given up: leader` in a row.

The rising rates run from about one proposal in 100 round trips to about five in each. That's the longest
round trip, and one under 0.05ms counts as 0.05ms, so they never pass 100,000 per second. If there are
`rate` lines, clients without one don't count towards that round trip, in a report or a plan. They still
count for the default timeout and the shortest that's accepted.

| Option | Effect |
|-|-|
| `--brief` | Leaves out the slots. |
| `--plan` | Prints a [plan](#plans) in place of the report. |
| `--recovery coordinated` | Reuses the fast votes as promises, which can save the first recovery a round trip. |
| `--samples N` | Proposals in each random schedule: 1,000 by default, and up to 100,000. |
| `--seed N` | Picks the jitter, the losses and the random schedules. |
| `--survive N` | With `--plan`, keeps only setups whose classic quorum can be met with N voters down. The default is the most that a majority survives, and more is refused. |

With no file, it reads standard input. It exits with 1 if the scenario or the plan is refused, 2 for a
wrong option or an unreadable file, and 3 if the report can't be written.

## Urgent proposals

Write `urgent` in place of `propose` to put a proposal first, and compare the two reports to see what
that costs the others. In the sample with coordinated recovery, mira's second proposal loses two slots
and takes 461.2ms. With `urgent 3010ms mira set price 9`, its first slot goes like this:

    Slot 3: #6 wins in classic round 1
      vera proposes #4: set price 10
      omar proposes #5: set price 12
      mira proposes #6 (urgent): set price 9
      ...
        Nothing can have won, so any value is safe. #6 is urgent, so it goes first.

It now takes 197.1ms, while vera's goes from 176.9ms to 510.3ms, and omar's from 270.5ms to 371.5ms.

- If any value is safe, and the coordinator's reports show a vote for an urgent proposal, it picks that
  one. Among several, it picks the one with the most reported votes, and a tie goes to the first voter's.
  The reasoning only mentions urgency where it changed the pick.
- **An urgent proposal can still lose.** If the reports leave room for another to have won the fast
  round, or show an earlier classic round, the coordinator keeps that value, or the slot could be
  decided twice. That happens to mira's with classic recovery. It's still urgent in the next slot.
- Voters, clients and the leader treat it like any other, so another can also beat it in the fast round.
- Random schedules have no urgent proposals. A plan on your schedule plays them as urgent in every fast
  setup.

## Plans

The report tries one setup. A plan tries them all on your own traffic, which `rate` lines describe:

    rate omar 0.1
    rate dara 0.05
    rate taro 0.25
    rate mira 0.1

With those, `tmp/main scenarios/traffic.txt --plan` prints:

    Setups for 1,000 proposals at 0.5 per second, best first:
      Setup                                                    Gave up     Mean      p95
      fast in virginia, quorums 4 and 3, coordinated recovery        0  154.0ms  192.4ms
      fast in dublin, quorums 4 and 3, coordinated recovery          0  154.2ms  192.0ms
      ...
      leader in virginia                                             0  160.7ms  195.6ms
      ...
      fast in mumbai, quorums 5 and 3, classic recovery              0  222.8ms  227.0ms
      Quicker: fast by 6.7ms.

    Latency as contention grows, with 1,000 proposals at random times in each row:
      Per second  Slots split  Slots recovered  Fast mean      p95  Leader mean      p95            Quicker
      ...
      0.5                0.7%             0.7%    154.0ms  192.4ms      160.7ms  195.6ms      fast by 6.7ms
      1                  2.4%             2.4%    160.9ms  224.3ms      160.7ms  195.7ms    leader by 0.2ms
      ...

So skipping the leader pays for this traffic, until it doubles.

- The traffic is `--samples` proposals at random times, at the sum of the rates. With no rates, it's
  the scenario's schedule, and with neither, the plan is refused. Jitter, loss and outages apply.
- With rates, the traffic can end before an outage begins. A line before the verdict then counts the `down`
  lines that begin strictly later than the last proposal, as in
  `Outages that begin after the last proposal is sent: 2.` More samples reach later outages.
- Every office that the scenario names gets a leader, and a fast setup for each recovery mode and each
  fast quorum size, with the smallest classic size that's accepted beside it. The scenario has to be
  acceptable as it stands, but `coordinator`, `quorums`, `--recovery` and `--brief` don't narrow the plan.
- A default timeout or patience is worked out afresh for each office. An office where your own timeout
  would be refused is left out, and a line says so.
- The mean and p95 cover the proposals that a setup won. The best has the fewest given up, then the
  lowest mean, then the lowest p95, both as printed. Ties go to a leader, then the office named first,
  then the smaller fast quorum, then classic recovery.
- One line compares the best fast setup with the best leader, by how many they gave up, or else by their
  means. With rates, the table of rising rates follows for those two, with no outages.

Each setup is a run of its own. The plan above takes under a second, and about a minute with
`--samples 100000`. Rates so high that all the proposals are in flight together take ten times as long
or more at that size.

## Scenarios

A scenario has one statement on each line, and a line that begins with `#` is a comment. A time
looks like `38ms` or `1.5s`. Declare a node above the lines that name it. A line ends at a line feed,
a carriage return, or a carriage return and then a line feed, which count as one. A refusal's line
number counts them all.

| Line | Meaning |
|-|-|
| `voter NAME OFFICE` | A voter. At least one is needed. |
| `client NAME OFFICE` | A client. At least one is needed. |
| `coordinator OFFICE` | Where the coordinator is, and the leader that it's compared with. |
| `delay OFFICE OFFICE TIME` | The one-way delay, needed for each pair. Within an office, it's 0ms unless given. |
| `propose TIME CLIENT VALUE` | A proposal. The value is the rest of the line. |
| `urgent TIME CLIENT VALUE` | An [urgent proposal](#urgent-proposals). Both kinds are numbered together, in the order of their lines. |
| `rate CLIENT NUMBER` | A client's proposals per second, from 0.001 to 100000 with up to three decimals. If there are rates, random schedules draw clients in proportion to them, and never one without. |
| `quorums fast SIZE classic SIZE` | By default, classic is a majority, and fast is the smallest safe size beside it. |
| `jitter TIME` | Each message takes up to this much longer. |
| `loss PERCENT` | The share of messages that are lost, such as `2%`. |
| `down NAME from TIME [until TIME]` | An outage of a voter, or of `coordinator`. |
| `timeout TIME` | How often a waiting client asks again, and calls on the coordinator. By default, 1ms over the longest round trip between nodes of different kinds. |
| `patience TIME` | How long a client waits on one slot before it gives up. By default, 60s or 10 timeouts, whichever is longer. |

A client that has waited long asks less often. Each time that it asks, its next timeout comes after
the scenario's timeout, or after a hundredth of the time that it has waited (rounded down to whole
microseconds), whichever is longer. Without a leader, that's the time on this slot, so a loser starts
afresh. Through a leader, it's the time on the whole proposal.

A timeout under a hundredth of the longest round trip is refused. That's the round trip that the
default timeout uses, jitter included. The message gives the shortest timeout that would be accepted,
which is `2.28ms` for the sample.

## What's proved

These hold for any number of voters, however messages are delayed, reordered, repeated or lost,
whenever the coordinator crashes, and whichever proposals are urgent. They assume that a voter never
forgets a vote or a promise, and that the coordinator never forgets a slot's round number. They're claims
about the code that the simulation runs: see src/slot.stet and src/quorums.stet, and src/safety.stet for
the argument.

- Each slot decides at most one value, and that value was proposed for it.
- Any decision that a client or the coordinator learns had a quorum of votes.
- Recovery never asks for another value while one has won the fast round, or still could.
- With quorum sizes that are accepted, any two fast quorums and any classic quorum share a voter.
  Sizes are accepted exactly when neither exceeds the voters, 2 × fast + classic > 2 × voters, and
  classic is a majority.

These hold of the rule that picks a value in recovery: see src/recovery.stet. The rule goes only by the
voters' reports that it's given. That the coordinator gives it the right reports and urgent proposals,
and follows its pick, is only tested, though the rules above hold either way.

- If the reports show votes in earlier classic rounds, it picks the value of the latest.
- Otherwise, if they leave room for a value to have won the fast round, it picks that one.
- Otherwise any value is safe, and it picks the urgent one with the most reported votes. If no urgent one
  has any, it picks the value with the most. A tie goes to the first voter's.
- Urgency changes a pick only in that last case, and only if an urgent one has a reported vote. It's
  recorded as the reason exactly when it changed the pick.

These hold for a whole run, with or without a leader, even where clients give up or slots stay
undecided. See `run` in src/fast_run.stet and src/leader_run.stet, and src/placement.stet for the
argument.

- No proposal is decided in two slots.
- A client only counts a win if a quorum voted for its proposal, in one round of that slot.

These hold of the rule for when a waiting client asks again, in a report and in every office of a plan:
see src/pacing.stet, `parse` in src/scenario_file.stet, and `with_coordinator_in` in src/scenario.stet.
That clients follow the rule is only tested. So is finding the longest round trip, here and for plans.

- In any scenario that's accepted, the rule allows at most 3,000 timeouts on one slot, or on one
  proposal through a leader. That doesn't limit how many slots a proposal can lose.
- It uses the scenario's timeout until a client has waited longer than 100 of them.
- No scenario is accepted with a timeout under a hundredth of the longest round trip.

These hold of the facts that the report is written from: see the end of src/slot.stet, and
src/latency.stet. The proofs stop there, so turning them into text is only tested.

- A slot's list of votes has all that were cast and no others, each once and with just the voters
  that cast it.
- A slot is undecided exactly when no round had a quorum for one value. Otherwise its winner is the
  value of the earliest round that had one.
- A slot is split exactly when two or more proposals had fast votes, and none had a fast quorum.
- Given each proposal's latency, the mean (in whole microseconds) and the p95 (the shortest time that
  covers 95%) are right. They cover just the proposals that won both ways, and the rest are counted.
- Given two runs, or two rows of a plan, the verdict never favors the way that gave up on more proposals.
  If the numbers differ, any verdict names the way that gave up on fewer.

These hold of a plan before it's turned into text: see src/plan.stet and src/setups.stet, `score` in
src/latency.stet, and `random_schedule` in src/contention.stet. That each row's figures come from the
right run is only tested.

- A plan has every allowed setup exactly once, and no other. None has quorums that would be refused.
- Each setup's classic quorum can be met with `--survive` voters down. Its fast quorum may not be.
- An office gets no setups only if the scenario gives a timeout, and that's under a hundredth of the
  longest round trip with the coordinator there.
- The setups are best first, ties included, and the two that are compared are the best of their kinds.
- Given how each proposal fared, a row's count of those given up, its mean and its p95 are right.
- Given the traffic of a plan with rates, it counts as later just the outages that begin after every
  proposal is sent.
- A plan for an accepted scenario is refused exactly when there's no traffic, or `--survive` is half of
  the voters or more.
- If there are rates, a random schedule never draws a client without one.

This holds of the rising rates that are chosen for a round trip: see `mean_gaps` in src/contention.stet.
Finding that round trip is only tested, and so is that the rates span their whole range.

- None is over 100,000 per second, or under one proposal in 100 round trips, where a round trip counts as
  at least 0.05ms.

## What's checked as it runs

The proofs rely on two things about the simulator. If either failed, the command would panic and
print no report.

- The network only delivers messages that were sent. That's checked on every delivery.
- With no leader, the schedule starts each proposal only once. That's checked at every start.

Each message is also checked to be going to a kind of node that acts on it.

## What's only tested

- Every proposal wins in the end, and its client finds out, if outages end and it's patient enough.
- A node learns a decision as soon as it has had a quorum's votes.
- A crash makes the coordinator forget all but its round numbers. It can still tell an urgent proposal.
- A proposal is urgent in every slot that it tries, and random schedules have no urgent proposals.
- Marking proposals urgent changes nothing through a leader. On random faulty networks, the leader's
  whole run is compared with and without the marks.
- Each proposal's latency, and its count of lost slots. Lone proposals are compared with sums of
  delays on random networks, and the rising rates with figures worked out from the jitter and loss.
- Each table comes from the right runs, with the options that were given, and has each figure in the
  right row and column.
- Where both ways gave up on as many, the verdict is the difference of their means as they're printed.
- The split slots are counted correctly, from each row's run without a leader.
- The report's words. On random faulty networks, each slot's votes and winner are read back from the
  text and compared with the messages that were sent. So is each recovery, and every sentence of its
  reasoning is held to the reports above it.
- Every setup in a plan plays the same proposals with the same seed. On random faulty networks, each
  proposal's fate is compared with a run of the scenario's text, rewritten to that setup. The plan's
  table of rising rates is compared in the same way.
- Random schedules share their proposals in proportion to the rates, and a plan's keeps to their sum.
- Where there are rates, a client without one doesn't change which rates the table tries for a given
  coordinator. On random networks, the rates are compared with and without those clients.
- A plan's words, including its lines for the offices that were left out and for later outages.
- The same scenario and options give the same report.
- A scenario reads the same whichever line endings it has.
- Reading scenarios, and the network's timing. The timeout that a refusal offers is the shortest that's
  accepted.
- Schedules with tens of thousands of proposals and outages take seconds, and so does the sample with a
  year's wait for the coordinator. So do plans for 50 offices, 25 voters or 30 busy clients.
  slow/largest_plan.sh, which is run by hand, plans 100,000 proposals.

## The code

| In src/ | Job |
|-|-|
| messages, quorums, voter, learner, recovery, coordinator, client | The rules that each node follows. |
| slot, safety, safety_lemmas | One slot's nodes together, and the proof that they agree. |
| pacing | How often a waiting client asks, and the proof that it times out at most 3,000 times. |
| scenario, scenario_file | The input. |
| network, downtime, cluster, fast_run, leader_run, outcome | The simulation. |
| placement | The proof that no proposal is decided in two slots. |
| latency, contention | The measurements. |
| setups, plan | The setups that a plan tries, and their ranking. |
| main, report, slot_report, latency_report, plan_report, wording | The command and what it prints. |
