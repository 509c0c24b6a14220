// Who is finishing a sentence, after the language that they were interpreting has left the floor.

pub const longest_allowance = 60s

pub type Finishing { pub readonly allowance: Duration }
  claim 0s <= @allowance <= longest_allowance

pub fn Finishing.new(allowance: Duration) -> Finishing {
  proved require 0s <= allowance <= longest_allowance

  Finishing { allowance }
}
