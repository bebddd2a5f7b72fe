// The figures posted at one polling station. Only a Sheet can enter the totals, and there's no way
// to make one that doesn't add up.

// Far more than any station has, and small enough that no sum comes near overflowing.
pub type Count = Int where 0 <= it <= 999_999_999

// `votes` is in the order of the ballot.
pub type Sheet {
  pub readonly votes: List<Count>,
  pub readonly rejected: Count,
  pub readonly total: Count,
}
  claim @votes.sum() + @rejected == @total

pub type Mismatch =
  | wrong_sum(sum: Int, total: Count)
  | over_register(total: Count, registered: Count)

pub fn Sheet.new(votes: [Count], rejected: Count, total: Count, registered: Count) -> Sheet {
  claim succeeds == (votes.sum() + rejected == total and total <= registered)

  // No figure is adjusted to make the sum work.
  claim if succeeds {
    result.votes == votes and result.rejected == rejected and result.total == total
  }

  // Nobody gets more votes than the station has voters.
  claim if succeeds {
    every count in result.votes { count <= registered }
  }

  sum = votes.sum() + rejected
  if sum != total { fail Mismatch.wrong_sum(sum, total) }
  if total > registered { fail Mismatch.over_register(total, registered) }
  Sheet { votes, rejected, total }
}
