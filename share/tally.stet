// Counting a vote.

pub type Stance = in_favor | against

pub data Tally { in_favor: Int, against: Int }

pub fn count(stances: [Stance]) -> Tally {
  claim result.in_favor + result.against == stances.size

  Tally {
    in_favor: stances.count(stance => stance is :in_favor),
    against: stances.count(stance => stance is :against),
  }
}

// A tie isn't enough, and so nor is a vote in which nobody has voted.
pub fn Tally.is_carried(self) -> Bool { @in_favor > @against }

expect count([:against, :in_favor, :against]) == Tally { in_favor: 1, against: 2 }
expect count([:in_favor, :against, :in_favor]).is_carried()
expect not count([:in_favor, :against]).is_carried()
expect not count([]).is_carried()
