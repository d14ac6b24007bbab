// Nobody may create their own account. A second account would give an auditor a second history, and
// they could subtract the totals in one from those in the other.
pub const anyone_may_join = false
