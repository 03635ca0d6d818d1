// Short ways to write the numbers that tests and scripts need.
import big { Nat }

pub fn nat(n: Int) -> Nat { Nat.from_u64(u64(n)) }

pub fn last_index(total: Nat) -> Nat { total.checked_sub(nat(1)) else panic("the space is empty") }
