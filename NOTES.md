# Notes

## Open questions
- **May a classic quorum be half of the voters or fewer?** SPEC.md's condition alone would allow
  5 voters with a fast quorum of 5 and a classic quorum of 1. But a coordinator that restarts runs a
  second classic round, which could then miss the first one's decision. So such sizes are refused too.

## Rules that must always hold
1. Each slot decides at most one value, and no node ever learns another.
2. Recovery always keeps a value that could have won the fast round.
3. Quorum sizes are refused unless any two fast quorums and any classic quorum must share a voter.
4. A slot only decides a value that a client proposed for it.
5. No proposal is decided in two slots, and a client only counts a win that really happened.
6. The same scenario always gives the same report.
