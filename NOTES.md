# Notes

## Open questions
None.

## Rules that must always hold
1. Each slot decides at most one value, which a client proposed for it, and no node ever learns another.
2. Recovery always keeps a value that could have won the fast round.
3. Quorum sizes are refused unless any two fast quorums and any classic quorum must share a voter.
   A classic quorum must also be a majority, or a restarted coordinator could miss an earlier decision.
4. No proposal is decided in two slots, and a client only counts a win that really happened.
5. Urgency changes nothing but a pick in recovery without a leader, and that only where any value is safe
   and the reports show a vote for an urgent proposal.
6. The same scenario and options always give the same report, whichever line endings the scenario has.
7. "Slots split" counts exactly the slots where the fast round had votes for two or more proposals, and
   none of them got a fast quorum. It goes by the votes that were cast, whoever heard them.
8. A client keeps the scenario's timeout until it has waited longer than 100 of them. However long the
   patience, it times out at most 3,000 times on one slot, or on one proposal through a leader.
9. If there are rates, a client without one is never drawn for a random schedule, and never changes which
   rates the table tries for a given coordinator.
10. A plan lists every allowed setup exactly once, best first, and none with quorums that would be
    refused or that survive too few voters down.
11. Every setup in a plan plays the same proposals with the same seed. On the scenario's schedule, each
    proposal fares just as in the report for the scenario rewritten to that setup.
12. No verdict favors the way that gave up on more proposals.

## Other rules

### The nodes
- A schedule doesn't name slots. A client uses the one after all that it has used or heard of.
- Two proposals with the same text are still two proposals, and can collide.
- A client gives up at its first timeout after its patience runs out. It doesn't move the value to
  another slot, since it may still win this one. Through a leader, patience covers the whole proposal.
- The coordinator starts recovery once the votes that it has heard rule out every fast quorum, or when
  a client times out.
- A client or the coordinator knows a decision as soon as it has had a quorum's votes of any one round.
- Coordinated recovery reuses the votes that were heard when the round opened. If those are too few, it
  waits for promises, and not for more votes. Classic recovery goes by the promises alone, so it may keep
  a value that the split had ruled out.
- When any value is safe and no urgent one has a reported vote, recovery picks the value with the most
  reported votes. A tie goes to the first voter's. With no votes, it picks the value that prompted the
  round: that of the client that timed out, or of the vote that showed the split.
- A voter keeps its votes and promises through an outage. The coordinator keeps only each slot's round
  number, though it still knows an urgent proposal by its votes. The leader also keeps which slot it gave
  each proposal.
- The leader gets its best case: it has its promises in advance, needs only a majority whatever
  `quorums` says, and its clients learn straight from the votes. After a crash, it needs new promises for
  the slots that it had already given out.
- Nodes take no time to work, and links never fill up.

### The figures
- Times are printed to 0.1ms, and "Quicker" compares them as they're printed.
- Where no proposal won both ways, the schedule or a rising rate has no verdict, even if one way gave up
  on fewer.
- A plan's "Quicker" compares its rows' means, even if the two setups gave up on different proposals.
- In a plan, `down coordinator` applies to each setup's coordinator or leader, wherever it is.
- A random schedule starts at 0ms, and draws on all the clients alike if there are no rates. An outage
  that begins after its last proposal is sent is counted as later, even if it catches a proposal that's
  still waiting.
- The rising rates are round numbers, so they may stop short of either end. They can pass five in each
  round trip by a little, as a fifth of a round trip is rounded down to whole microseconds.
- The runs at rising rates have the scenario's jitter and loss, but not its outages. In a plan, the round
  trip is the best fast setup's, and the best leader has the timeout and patience of its own office.

### Reading a scenario
- A delay that no message takes has no effect, though every pair of offices needs one.
- A delay or jitter can be up to an hour and any other time up to a year, in whole microseconds, so
  that the simulated clock stays in range.
- A rate goes by its value, as a time does, so `2.5000` is accepted and `2.5001` isn't.
- A timeout of 0ms is refused as too short, even where messages take no time. There the message offers
  `0.001ms`.
- A name or a value with control characters is refused. In a value, each run of ASCII white space
  becomes one space.
