// An id that tells a new save from a retry of the last one.
//
// After a lost reply, the page takes the next call with the same arguments for a retry, and only
// fetches the earlier answer. So a mutation that may rightly be sent twice takes an `_attempt`. The
// server never reads that: it's there to make the arguments differ. The page draws one for each
// press, or for each dialog if a second press there should be a retry.
//
// Only `sheets.enter` also takes one that it reads and saves.
pub type Attempt = Int

// Call this in a handler. A var's first value may be worked out on the server, and closing.stet has
// a claim about the random numbers there.
pub fn fresh() -> Attempt { Random.below(1 << 50) }
