// After a lost reply, the page takes the next call with the same arguments for another try of the
// same one, and only fetches the earlier answer. So a call that may rightly be made twice takes one
// of these, to tell one press or dialog from the next.
pub type Attempt = Int

pub fn fresh() -> Attempt { Random.below(1 << 50) }
