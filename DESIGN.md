# Design and measurements

This page is for someone who changes the package, or sizes a machine for it. [README.md](README.md) says how to use it, what can be relied on and what its limits are.

## How it works

A square of the quadtree gets an entry only for a map on which it took one label all over, or stopped having one. The entry gives the square a label, and says whether smaller squares are painted over that, so a village that leaves an empire costs one path, and the empire isn't stored again. `entry_count()` counts those entries, and one for each version of a leaf, however large. index/tree.stet is the place to start reading.

The leaves are 32 by 32 cells, and record only the maps that changed them (index/era.stet). A leaf's cells on one map are called a sheet (index/sheet.stet).

- A leaf's cells are stored once, as up to 16 zones. When a province changes hands, that costs a dated palette of one label for each zone.
- Cells that stray from their zone, as where a border was traced one cell off, cost two bytes each, in a dated overlay.
- Where a leaf overhangs the map, it repeats the cells at the edge.
- A leaf with too many labels for zones keeps a label for each cell, and a dated list of the cells that changed. It carries on with that list after a larger square has hidden it. A leaf is also kept this way once its zones have cost more than its changes allow.

A saved atlas has none of the tree. After a header (index/envelope.stet), it has the holders, and for each map its year and the rectangles that changed hands (index/archive.stet, index/patch.stet). Each is a box of at most 8 by 8 cells, or one of the tree's squares. Loading paints those on one grid, a map at a time, and gives each to a builder. It refuses large squares that overlap or change nothing, which `save` never writes (index/squares.stet). A loaded atlas is a built one, and a later release can change the tree and still read the file. tests/version-1.atlas is a sample that every release has to load, and saved/ is Stet's record of the saved types.

A zoomed-out window is drawn in strips of whole blocks, whose cells are then counted (index/overview.stet, index/tally.stet). Nothing is stored for it.

`add`, `draw`, `window`, `overview` and `changes` share their work among the cores.

## Where things are

| Path | What's there |
|-|-|
| borders.stet | The names that a program can import. |
| index/ | The code, with each function's claims. index/promises.stet has the promises that span several calls. |
| index/proofs/ | The lemmas, and the definitions that only proofs use. A few short lemmas stay beside their code. |
| tests/ | Tests of the package's calls, with a file for each subject. |
| tests/support/ | What tests and scripts share: the plain version, the makers of histories, the small atlas and the way to forge a file. |
| test/ | Scripts at full size, which `stet test --scripts` runs. |
| slow/ | Checks that are run by hand. Run slow/release.sh after any change, since moving or renaming a proof can break an importer's release. |
| bench/, demo/ | The benchmark, and a small exhibit. |

## Speed and memory

`stet build bench/main.stet -o tmp/bench && tmp/bench` times an exhibit's start and a busy day. It has 500 maps of 4096 by 2048 cells (8.4 GB), half sea and half ragged provinces. 1% of the land changes hands between maps, and every fifth map has a tenth of its border cells one cell off. These times are from a shared x86-64 machine with AVX-512, where they vary by a third or more.

| | Four cores | One core |
|-|-:|-:|
| Building the index, of about 12 MB | 0.24 s | 0.9 s |
| Drawing a window of 1920 by 1080 | 0.06 ms | 0.3 ms |
| The whole map at scale 4, as 1024 by 512 | 6 ms | 21 ms |
| A timeline | 0.3 µs | 0.3 µs |
| The whole map's changes, from one map to the next | 0.4 ms | 1 ms |
| The same, between any two years | 1 ms | 3 ms |
| The whole day: the index, 10,000 windows, 1,000,000 timelines and 1,000 lists of changes | 1.6 s | 5.4 s |
| Saving it, as 17.5 MB | 0.4 s | 0.6 s |
| Loading it, or carrying on from it | 0.3 s | 0.7 s |

The benchmark's memory peaks at 53 MB, with its own 17 MB map. `tmp/bench provinces loaded` also saves the atlas, and spends the day on the one that it loads, which is just as fast. That run peaks at 97 MB. With only AVX2, windows take two or three times as long.

While it zooms out, each core holds one strip, at two bytes a cell, and 512 KB of counts. A strip is at least one row of blocks.

In noise, a changed cell costs about 20 bytes. With 1% of the cells changing at random in each map (`tmp/bench speckle`), building takes 3 s and peaks at 1.8 GB, a window takes 0.4 ms, the whole map at scale 4 takes 20 ms, and a timeline 8 µs. That history saves as 326 MB in 11 s, and loads in 4 s.

In a saved atlas, a lone cell takes 2 bytes and any other rectangle 4, plus about 8 for each group of them. 1,000 blank maps take under 5 KB.

## The costliest files to load

README.md's rules for loading allow for the worst files, and real ones take far less. The benchmark's 17.5 MB load in 0.3 s and under 100 MB. These are three of the files that slow/loading_costs.stet forges.

| File | Size | Measured on four cores | By the rules |
|-|-:|-:|-:|
| One map of 4096 by 2048, with a lone cell in every 32 by 32 | 17 KB | 25 MB, 0.01 s | 96 MB, 0.04 s |
| 500 blank maps of 1 by 8,388,608 | 2 KB | 68 MB, 5 to 9 s | 816 MB, 270 s |
| 200,000 blank maps of 4096 by 2048 | 1.1 MB | 15 MB, 15 to 28 s | 4.6 GB, 3,400 s |
