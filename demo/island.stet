// Four maps of an imaginary island, drawn with a letter for each cell.

import borders { Holder, Year }

pub const key: List<(Char, Holder)> = [
  ('.', :unclaimed),
  ('A', :state("Avar")),
  ('b', :state("Bren")),
  ('C', :state("Corran")),
  ('?', :disputed(["Avar", "Bren"])),
]

pub const width = 24
pub const height = 7

pub const maps: List<(Year, Text)> = [
  (900, settled),
  (1150, at_war),
  (1310, at_peace),
  (1520, invaded),
]

const settled = """
  ....AAAA................
  ..AAAAAAAA.......bbbb...
  .AAAAAAAAAAAA..bbbbbbbb.
  .AAAAAAAAAAAAAAbbbbbbbb.
  ...AAAAAAAAAAAbbbbbbb...
  .....AAAAAA...bbbbb.....
  ......AA................
  """

const at_war = """
  ....AAAA................
  ..AAAAAAAA.......bbbb...
  .AAAAAAAAAA??..bbbbbbbb.
  .AAAAAAAAA?????bbbbbbbb.
  ...AAAAAAA????bbbbbbb...
  .....AAAAAA...bbbbb.....
  ......AA................
  """

const at_peace = """
  ....AAAA................
  ..AAAAAAAA.......bbbb...
  .AAAAAAAAAAAb..bbbbbbbb.
  .AAAAAAAAAAbbbbbbbbbbbb.
  ...AAAAAAAAbbbbbbbbbb...
  .....AAAAAA...bbbbb.....
  ......AA................
  """

const invaded = """
  ....AAAA................
  ..AAAAAAAA.......bbbb...
  .AAAAAAAAAAAC..bbbbbbbb.
  .AAAAAAAACCCCCCbbbbbbbb.
  ...AAAACCCCCCCCCCbbbb...
  .....CCCCCC...CCCCC.....
  ......CC................
  """
