// Times the cases of the scripts that try large inputs.

// About how many moves a case has.
pub const size = 1_000_000

// The slowest case takes a few seconds, so this leaves room for a slow or busy machine.
const time_limit = 30s

pub fn time_case<E>(name: Str, is_right: fn() -> Bool fails E) {
  start = Clock.monotonic()
  if not is_right() { panic("a wrong answer in: {name}") }
  taken = Clock.monotonic() - start
  Console.print("{name}: {taken.ms()} ms")
  if taken > time_limit { panic("too slow: {name}") }
}
