// Adds up the time that some calls take, and keeps a digest of their answers.

import ./digest { Digest }

pub data Meter { elapsed: Duration = 0s, digest: Digest = Digest {} }

pub fn Meter.time<T: Owned, E>(edit self, call: fn() -> T fails E) -> T fails E {
  start = Clock.monotonic()
  answer = call()
  @elapsed += Clock.monotonic() - start
  answer
}

pub fn Meter.report(self, name: Str) {
  Console.print("{name.pad_end(22)}{"{@elapsed.ms()}".pad_start(7)} ms  {@digest}")
}
