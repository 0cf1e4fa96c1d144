// Gives each restart a range of its own, from which to number its attempts and its workers.
//
// A save can't know how many more of those the tracker went on to number before it crashed. So a
// restored tracker doesn't count on from the save, but starts above all that any lower restart
// could have reached.

// A new tracker's is 0.
pub type Restart = Int where 0 <= it <= 1_000_000

// A new tracker has 2^62 numbers, which it can never use up. The restarts share those above.
pub fn numbers_through(restart: Restart) -> Int { (1 << 62) + restart * (1 << 42) }

pub fn numbers_before(restart: Restart) -> Int {
  claim 0 <= result and numbers_through(restart) - result >= 1 << 42
  claim every lower: Restart { lower >= restart or numbers_through(lower) <= result }

  if restart == 0 { 0 } else { numbers_through(restart - 1) }
}
