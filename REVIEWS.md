# Reviews

## 2027-01-08, at 5edf8f6

No wrong decision, wrong latency or panic was found. There are two small departures from NOTES.md, and
some known gaps for the owner to decide.

### What was tried
- 10,000 random scenarios, with up to 8 voters, any accepted quorums, ties, jitter, loss, outages and
  both recovery modes. A separate script read each report back, and checked the winners, the picks, the
  slots lost, and that `urgent` lines changed nothing for the leader. Where outages ended and clients
  were patient, every proposal won. In 2,500 plans, the order was checked, and three rows of each were
  compared with reports. All agreed, as do the 24 given cases.
- Odd text (a BOM, CRLF, emoji, other scripts, values that look like keywords), the edges of times, rates,
  sizes and options, a file that's doubled, cut short or linked, a report as input, and a full disk.
- Large runs: 100,000 urgent proposals (5s), `--samples 100000` (21s), 101 voters (4s), and 1,000 clients
  (21s, or 43s for a plan).

### Bugs, both minor
1. **If the round trip is under 1ms, the rising rates stop short of heavy contention.**

       voter a o
       voter b o
       voter c o
       client p o
       client q o
       coordinator o
       delay o o 0.05ms

   NOTES.md has the rates run from about one proposal in 100 round trips to about five in each. This
   round trip is 0.1ms, so that's 100 to 50,000 per second. The table runs from 10 to 5,000, which ends at
   one proposal in two round trips.
2. **Only ASCII white space is collapsed in a value.** Add `propose 0ms vera a`, two no-break spaces
   (U+00A0) or ideographic spaces (U+3000), and `b` to scenarios/offices.txt. NOTES.md says that each run
   of white space becomes one space, so the story should show `a b`. It keeps both characters.

### For the owner to decide
README.md or NOTES.md allows each of these, but each could hurt a user. "The sample's network" is
scenarios/offices.txt without its `propose` lines.

1. **An urgent proposal can wait for as long as a nearer client stays busy.** On the sample's network, add
   `urgent 1000ms mira emergency stop`, and have vera propose every 50ms for five minutes from 0ms. The
   stop loses 3,212 slots and takes 299,289.9ms, in either recovery mode. Through a leader, it takes
   191.7ms. Urgency never changes a pick in that run, and patience starts afresh in each slot. Should
   urgency also help outside recovery?
2. **With classic recovery, which is the default, the ticket's own example gains nothing.** In the sample,
   make mira's second proposal urgent. It still loses two slots and takes 583.3ms. In slot 3 the
   coordinator hears a split that rules out every value, and then keeps #4, as the promises alone leave
   room for it. Keeping a possible winner is right, since SPEC.md outranks the ticket. But should the
   coordinator also use the votes that it heard? See the open question in NOTES.md.
3. **A plan with rates ignores later outages without saying so.** To scenarios/traffic.txt, add
   `down virginia from 3600s` and `down oregon from 3600s`. The plan is the same as without them: "fast by
   6.7ms", with the coordinator in virginia. With `--samples 10000`, the traffic reaches the outages, and
   it says "leader by 189.8ms". Should a plan say which outages it never met?
4. **Patience only takes effect at a timeout, so "Gave up" doesn't count all that took too long.** To
   scenarios/traffic.txt, add `patience 100ms`. The plan's best is a leader in virginia, with none given
   up and a mean of 160.7ms. Should a win after the patience has run out count?
5. **A plan's "Quicker" may compare different proposals, and doesn't say so.** On the sample's network:

       patience 200ms
       down coordinator from 0s until 1s
       down virginia from 2s until 3s
       down dublin from 2s until 3s
       propose 0s omar a
       propose 2s mira b
       propose 4s vera c

   The plan says "fast by 60.3ms". The best fast setup gave up #2, and the best leader gave up #1. On #3,
   which both won, the gap is 15.4ms. Should the line say so, or cover only those that won both ways?
6. **The largest plan at the highest rates takes 7 minutes, and prints nothing meanwhile.** On the sample's
   network, give all five clients a rate of 100000, and run `--plan --samples 100000`. With 1,000 samples,
   it takes 0.7s. README.md warns of this.

## 2027-01-08, second review, at 960adaf

No new bug was found. The code hasn't changed, so the two above are still open. There are five more
matters for the owner to decide.

### What was tried
- Exact timing under contention. A second simulator, written after reading the code, played 5,000 random
  scenarios with no jitter or loss. They had up to 9 voters, ties, outages, short timeouts and patience,
  urgent proposals and both recovery modes, and some began nearly a year in. It agreed on both latencies
  and the slots lost for all 37,658 proposals, and on every lone proposal.
- The rising rates with jitter, loss and uneven rates. On 40 networks, 160 means agreed with that
  simulator's, to within sampling error.
- Limits that meet: the shortest timeout with 90% loss, a year's timeout with 40% loss, an hour's delay
  and jitter with `--samples 100000`, 100% loss, and plans with 100 busy clients or a long outage of a
  majority. None panicked, and the slowest took 17s.
- Joiners, direction marks and lone carriage returns in values, numbers such as `1,5s`, `1e3ms` and `nan%`,
  extreme seeds, and a pipe or a folder as FILE. Memory, and README.md's figures for the samples.

### For the owner to decide
Nothing in SPEC.md, README.md or NOTES.md rules these out.

1. **A distant client that never proposes can hide contention, and inflate the cost of loss.**

       voter a x
       voter b y
       voter c z
       client p x
       client q y
       coordinator x
       delay x y 1ms
       delay x z 1ms
       delay y z 1ms
       rate p 5
       rate q 5

   With `--plan`, the rising rates reach 2,000 per second, and the leader is quicker from 50. Now add
   `client idle w`, with no rate, and a delay of 100ms from w to each office. The table ends at 20 per
   second, and every row says "neither". With `loss 1%` too, the idle client lengthens the default
   timeout, and "leader by 0.1ms" becomes "leader by 4.0ms". Should a client with no rate count towards
   the round trip that sets these?
2. **Latency ignores the order of the slots.** On the sample's network:

       propose 1000ms vera hello
       propose 1005ms mira start deploy
       propose 1010ms mira stop deploy

   Mira's stop wins slot 1, and her start wins slot 2, so the log has them reversed. A slot whose client
   gave up can also stay undecided after an outage ends, while later slots count as won. A system that
   applies slots in order would wait longer than the report says, or for ever. Should README.md say so?
3. **A verdict doesn't say when it's down to chance.** Double each rate in scenarios/traffic.txt, and run
   `--plan` with seeds 1 to 20. Six say fast, by up to 2.3ms, and 14 say leader, by up to 3.4ms. At the
   sample's own rates, all 20 say fast, but two move the best coordinator from virginia to dublin. Should
   a close result be marked?
4. **A large `--samples` takes gigabytes, and README.md only warns of time.** With `--samples 100000`, the
   report on the sample's network peaks at 0.8GB and takes 29s. With 50 clients, it's 3.2GB and 159s.
5. **A lone carriage return silently swallows the lines after it.** In scenarios/offices.txt, end just the
   six `propose` lines with CR in place of LF. They're read as one proposal with a long value, and
   "leader by 220.4ms" becomes "fast by 3.7ms". Such files are rare, and NOTES.md can be read either way:
   CR is white space, but it's also a control character. Should it be refused?
