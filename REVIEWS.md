# Reviews

## 2027-01-08, at 5edf8f6

No wrong decision, wrong latency or panic was found. There are two small departures from NOTES.md, and
some known gaps for the owner to decide.

### What was tried
- 10,000 random scenarios, with up to 8 voters, any accepted quorums, ties, jitter, loss, outages and
  both recovery modes. A separate script read each report back, and checked the winners, the picks, the
  slots lost, and that `urgent` lines changed nothing for the leader. Where outages ended and clients
  were patient, every proposal won. In 2,500 plans, the order was checked, and three rows of each were
  compared with reports. All agreed, as do the 24 given cases.
- Odd text (a BOM, CRLF, emoji, other scripts, values that look like keywords), the edges of times, rates,
  sizes and options, a file that's doubled, cut short or linked, a report as input, and a full disk.
- Large runs: 100,000 urgent proposals (5s), `--samples 100000` (21s), 101 voters (4s), and 1,000 clients
  (21s, or 43s for a plan).

### Bugs, both minor
1. **If the round trip is under 1ms, the rising rates stop short of heavy contention.**

       voter a o
       voter b o
       voter c o
       client p o
       client q o
       coordinator o
       delay o o 0.05ms

   NOTES.md has the rates run from about one proposal in 100 round trips to about five in each. This
   round trip is 0.1ms, so that's 100 to 50,000 per second. The table runs from 10 to 5,000, which ends at
   one proposal in two round trips.
2. **Only ASCII white space is collapsed in a value.** Add `propose 0ms vera a`, two no-break spaces
   (U+00A0) or ideographic spaces (U+3000), and `b` to scenarios/offices.txt. NOTES.md says that each run
   of white space becomes one space, so the story should show `a b`. It keeps both characters.

### For the owner to decide
README.md or NOTES.md allows each of these, but each could hurt a user. "The sample's network" is
scenarios/offices.txt without its `propose` lines.

1. **An urgent proposal can wait for as long as a nearer client stays busy.** On the sample's network, add
   `urgent 1000ms mira emergency stop`, and have vera propose every 50ms for five minutes from 0ms. The
   stop loses 3,212 slots and takes 299,289.9ms, in either recovery mode. Through a leader, it takes
   191.7ms. Urgency never changes a pick in that run, and patience starts afresh in each slot. Should
   urgency also help outside recovery?
2. **With classic recovery, which is the default, the ticket's own example gains nothing.** In the sample,
   make mira's second proposal urgent. It still loses two slots and takes 583.3ms. In slot 3 the
   coordinator hears a split that rules out every value, and then keeps #4, as the promises alone leave
   room for it. Keeping a possible winner is right, since SPEC.md outranks the ticket. But should the
   coordinator also use the votes that it heard? See the open question in NOTES.md.
3. **A plan with rates ignores later outages without saying so.** To scenarios/traffic.txt, add
   `down virginia from 3600s` and `down oregon from 3600s`. The plan is the same as without them: "fast by
   6.7ms", with the coordinator in virginia. With `--samples 10000`, the traffic reaches the outages, and
   it says "leader by 189.8ms". Should a plan say which outages it never met?
4. **Patience only takes effect at a timeout, so "Gave up" doesn't count all that took too long.** To
   scenarios/traffic.txt, add `patience 100ms`. The plan's best is a leader in virginia, with none given
   up and a mean of 160.7ms. Should a win after the patience has run out count?
5. **A plan's "Quicker" may compare different proposals, and doesn't say so.** On the sample's network:

       patience 200ms
       down coordinator from 0s until 1s
       down virginia from 2s until 3s
       down dublin from 2s until 3s
       propose 0s omar a
       propose 2s mira b
       propose 4s vera c

   The plan says "fast by 60.3ms". The best fast setup gave up #2, and the best leader gave up #1. On #3,
   which both won, the gap is 15.4ms. Should the line say so, or cover only those that won both ways?
6. **The largest plan at the highest rates takes 7 minutes, and prints nothing meanwhile.** On the sample's
   network, give all five clients a rate of 100000, and run `--plan --samples 100000`. With 1,000 samples,
   it takes 0.7s. README.md warns of this.
