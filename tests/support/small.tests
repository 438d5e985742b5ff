// The small atlas, which is the one in README.md's first example. Its labels are 0 unclaimed,
// 1 Avar, 2 Bren and 3 their dispute.

import borders { Atlas, Builder, Holder }

pub fn small_builder() -> Builder {
  var builder = Builder.new(3, 2)
  holders: List<Holder> = [:unclaimed, :state("Avar"), :state("Bren"), :disputed(["Avar", "Bren"])]
  for holder in holders { _ = builder.label(holder) }
  builder.add(900, [1, 1, 2, 0, 1, 2])
  builder.add(1150, [1, 3, 2, 0, 1, 2])
  builder.add(1310, [1, 2, 2, 0, 2, 2])
  builder
}

pub fn small_atlas() -> Atlas { small_builder().build() }

pub fn small_bytes() -> List<u8> { small_atlas().save() }
