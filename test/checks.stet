// How the programs in this folder check an answer, and time the work that gives it.
//
// Each program here also has to reach `canontree.form`, if only by importing `form_of` from the
// tests' helpers. Otherwise `stet prove` of the whole project skips the claims of `form` for that
// program, and then reports that the lemmas which use them aren't proved.

data WrongAnswer { sample: Text }
data TooSlow { sample: Text, elapsed: Duration, limit: Duration }

// For one call at full size. The slowest takes about a second, so a slow machine has room.
pub const time_limit = 10s

pub fn check(sample: Str, is_right: Bool) {
  if not is_right { fail WrongAnswer { sample } }
}

// Returns the work's result and how long it took, or fails if that's over the limit.
pub fn timed<T: Owned, E>(sample: Str, limit: Duration, work: fn() -> T fails E) -> (T, Duration) {
  start = Clock.monotonic()
  answer = work()
  elapsed = Clock.monotonic() - start
  if elapsed > limit { fail TooSlow { sample, elapsed, limit } }
  (answer, elapsed)
}
