expect Quorums.new(5, 4, 3) == Quorums.usual(5)
expect Quorums.new(5, 3, 3) fails :no_shared_voter
expect Quorums.new(5, 5, 2) fails :no_majority
expect Quorums.new(5, 6, 3) fails :too_large
expect Quorums.new(0, 0, 0) fails :no_shared_voter

// Every group of `size` voters, with a bit for each member.
fn groups(voters: Size, size: Size) -> List<u64> {
  List.filled_by(1 << voters, bits => u64(bits)).filter(bits => bits.count_ones() == size)
}

test "sizes are accepted just when every choice of quorums overlaps" {
  voters = each(1..=6)
  fast = each(0..=voters)
  classic = each(0..=voters)
  fasts = groups(voters, fast)
  classics = groups(voters, classic)

  if fasts.any(a => fasts.any(b => classics.any(c => a & b & c == 0))) {
    expect Quorums.new(voters, fast, classic) fails :no_shared_voter
  } else if classics.any(a => classics.any(b => a & b == 0)) {
    expect Quorums.new(voters, fast, classic) fails :no_majority
  } else {
    expect Quorums.new(voters, fast, classic).fast == fast
  }
}

test "neither of the usual sizes could be smaller" {
  usual = Quorums.usual(each(1..=20))
  expect Quorums.new(usual.voters, usual.fast - 1, usual.classic) fails :no_shared_voter
  expect Quorums.new(usual.voters, usual.voters, usual.classic - 1) fails _
}
