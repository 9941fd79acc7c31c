// How many voters have to agree, in the fast round and in a classic one.
import ./messages { Round, fast_round }

pub type Quorums { pub readonly voters: Size, pub readonly fast: Size, pub readonly classic: Size }
  claim @fast <= @voters and @classic <= @voters
  claim 2 * @fast + @classic > 2 * @voters
  claim 2 * @classic > @voters

pub table Refusal | reason: Str {
  too_large       | "a quorum can't have more voters than there are"
  no_shared_voter | "two fast quorums and a classic quorum might share no voter"
  no_majority     | "two classic quorums might share no voter"
}

pub fn Quorums.new(voters: Size, fast: Size, classic: Size) -> Quorums {
  claim succeeds
    == (max(fast, classic) <= voters and 2 * fast + classic > 2 * voters and 2 * classic > voters)
  claim if succeeds {
    (result.voters, result.fast, result.classic) == (voters, fast, classic)
  }

  if fast > voters or classic > voters { fail Refusal.too_large }

  // Each fast quorum leaves some voters out, and a classic quorum mustn't fit among those.
  if classic <= 2 * (voters - fast) { fail Refusal.no_shared_voter }
  if classic < majority(voters) { fail Refusal.no_majority }
  Quorums { voters, fast, classic }
}

// A majority for classic rounds, and the smallest fast quorum that's safe beside it.
pub fn Quorums.usual(voters: Size) -> Quorums {
  require voters > 0
  claim result.voters == voters

  classic = majority(voters)
  Quorums { voters, fast: voters - (classic - 1) / 2, classic }
}

// The smallest classic size that's accepted beside this fast one, if any is.
pub fn Quorums.smallest_beside(voters: Size, fast: Size) -> Quorums? {
  claim if result is some(quorums) { quorums.voters == voters and quorums.fast == fast }
  claim every other: Quorums {
    if other.voters == voters and other.fast == fast {
      result is some(quorums) and quorums.classic <= other.classic
    }
  }

  classic = max(majority(voters), 2 * (voters - fast) + 1)
  if fast > voters or classic > voters { return none }
  Quorums { voters, fast, classic }
}

// How many voters can be down while a classic quorum can still be met.
pub fn Quorums.survives(self) -> Size { @voters - @classic }

pub fn Quorums.needed_in(self, round: Round) -> Size {
  if round == fast_round { @fast } else { @classic }
}

fn majority(voters: Size) -> Size { voters / 2 + 1 }

// The sizes do what they're for, whichever voters make up the three quorums.
pub proof fn share_a_voter<T: Exact>(
  quorums: Quorums,
  voters: [T],
  in_fast: fn(T) -> Bool,
  in_other_fast: fn(T) -> Bool,
  in_classic: fn(T) -> Bool,
) {
  require voters.size == quorums.voters, voters.count(in_classic) >= quorums.classic
  require voters.count(in_fast) >= quorums.fast, voters.count(in_other_fast) >= quorums.fast
  claim any voter in voters {
    in_fast(voter) and in_other_fast(voter) and in_classic(voter)
  }

  // The fast quorums have at least 2 * fast - voters members in common.
  count_both(voters, in_fast, in_other_fast)

  // That's so many that the classic quorum can't miss them all.
  counts_overlap(voters, voter => in_fast(voter) and in_other_fast(voter), in_classic)
}

proof fn count_both<T: Exact>(items: [T], f: fn(T) -> Bool, g: fn(T) -> Bool) {
  claim items.count(item => f(item) and g(item)) >= items.count(f) + items.count(g) - items.size
}
