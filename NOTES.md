# Notes

## Open questions
None.

## Rules that must always hold
1. Each slot decides at most one value, and no node ever learns another.
2. Recovery always keeps a value that could have won the fast round, even against an urgent proposal.
3. Quorum sizes are refused unless any two fast quorums and any classic quorum must share a voter.
   A classic quorum must also be a majority, or a restarted coordinator could miss an earlier decision.
4. A slot only decides a value that a client proposed for it.
5. No proposal is decided in two slots, and a client only counts a win that really happened.
6. The same scenario and options always give the same report.
7. "Slots split" counts exactly the slots where the fast round had votes for two or more proposals, and
   none of them got a fast quorum. It goes by the votes that were cast, whoever heard them.
8. However long the patience, a client times out at most 3,000 times on one slot, or on one proposal
   through a leader.
9. A client keeps the scenario's timeout until it has waited longer than 100 of them.
10. If there are rates, a random schedule never draws a client without one.
11. A plan lists every allowed setup exactly once, best first, and none with quorums that would be
    refused or that survive too few voters down.
12. Every setup in a plan plays the same proposals with the same seed. On the scenario's schedule, each
    proposal fares just as in the report for the scenario rewritten to that setup.
13. Urgency only changes a pick where the reports show a vote for an urgent proposal, so it has no effect
    on a scenario without `urgent` lines, or on a random schedule.
14. Marking a proposal urgent never changes how any proposal fares through a leader.
15. No verdict favors the way that gave up on more proposals.
16. Where there are rates, a client without one never changes which rates the table tries for a given
    coordinator.
17. A scenario reads the same whichever line endings it has.

## Other rules
- A schedule doesn't name slots. A client uses the one after all that it has used or heard of.
- Two proposals with the same text are still two proposals, and can collide.
- A client gives up at its first timeout after its patience runs out. It doesn't move the value to
  another slot, since it may still win this one. Through a leader, patience covers the whole proposal.
- The coordinator starts recovery once the votes that it has heard rule out every fast quorum, or when
  a client times out.
- A client or the coordinator knows a decision as soon as it has had a quorum's votes of any one round.
- Coordinated recovery reuses the votes that were heard when the round opened. If those are too few, it
  waits for promises, and not for more votes.
- Classic recovery goes by the promises alone, so it may keep a value that the split had ruled out, even
  against an urgent proposal.
- When any value is safe, recovery picks the one with the most reported votes, among the urgent ones if
  any has a reported vote. A tie goes to the first voter's. With no votes, it picks the value that
  prompted the round: that of the client that timed out, or of the vote that showed the split.
- An urgent proposal goes first only where any value is safe, as the owner has decided. Elsewhere the
  coordinator keeps the value that may have won, and the urgent proposal tries the next slot.
- An urgent proposal with no reported vote gets no preference, even if its client's timeout opened the
  round.
- Urgency is part of a proposal, so a coordinator that has crashed still knows an urgent one by its votes.
- A voter keeps its votes and promises through an outage. The coordinator keeps only each slot's round
  number, and the leader also keeps which slot it gave each proposal.
- The leader gets its best case: it has its promises in advance, needs only a majority whatever
  `quorums` says, and its clients learn straight from the votes. After a crash, it needs new promises for
  the slots that it had already given out.
- Nodes take no time to work, and links never fill up.
- In the report and the table of rising rates, means and p95s leave out a proposal that either way gave
  up on, and a note says so. A plan's rows cover all that each setup won, and its "Quicker" compares
  those means, even if the two setups gave up on different proposals.
- Where no proposal won both ways, the schedule or a rising rate has no verdict, even if one way gave up
  on fewer.
- Times are printed to 0.1ms, and "Quicker" compares them as they're printed.
- A delay that no message takes has no effect, though every pair of offices needs one.
- In a plan, `down coordinator` applies to each setup's coordinator or leader, wherever it is.
- A random schedule starts at 0ms. An outage that begins after its last proposal is sent is counted as
  later, even if it catches a proposal that's still waiting.
- The rising rates are round numbers, so they may stop short of either end. They can pass five in each
  round trip by a little, as a fifth of a round trip is rounded down to whole microseconds. Their runs draw
  on the clients in proportion to their rates, or on all alike if there are none. They have the
  scenario's jitter and loss, but not its outages. In a plan, the round trip is the best fast setup's,
  and the best leader has the timeout and patience of its own office.
- A delay or jitter can be up to an hour and any other time up to a year, in whole microseconds, so
  that the simulated clock stays in range.
- A rate goes by its value, as a time does, so `2.5000` is accepted and `2.5001` isn't.
- A timeout of 0ms is refused as too short, even where messages take no time. There the message offers
  `0.001ms`.
- A name or a value with control characters is refused. In a value, each run of ASCII white space
  becomes one space. Other spaces, such as a no-break space, stay as they are.
