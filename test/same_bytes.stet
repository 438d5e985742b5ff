// Checks that the benchmark's history saves to the same bytes on one core and on four, and when
// it's carried on from halfway through, and that those are the bytes of earlier releases.

import borders { Builder }
import codec
import sha256
import ../bench/world { History }
import ../tests/support/reruns

const known_digest = "f684e2290d77c50406c2a5f0a8a4f4418b7d9af0076f8e2818d028ee91596387"

data NewBytes { digest: Text }

fn main() {
  if reruns.is_rerun() {
    return reruns.report(digest(History.provinces.atlas().save()))
  }

  carried_on = digest(save_in_halves())
  if carried_on != known_digest { fail NewBytes { digest: carried_on } }
  reruns.expect_answer(carried_on, ["1", "4"])
  Console.print("every way gives the bytes with the digest {carried_on}")
}

fn digest(saved: [u8]) -> Text { codec.hex(sha256.sha256(saved)) }

fn save_in_halves() -> List<u8> {
  var builder = world.new_builder()
  History.provinces.play((year, cells) => {
    if year == world.year_of(250) {
      builder = Builder.resume(builder.build().save(), world.cell_count)
    }

    builder.add(year, cells)
  })

  builder.build().save()
}
