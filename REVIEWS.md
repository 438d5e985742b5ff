# Reviews

## 2027-01-09, at ddeb61c

One minor bug, which needs a forged file. No wrong answer, lost data or panic from honest input.

### Bug: a forged file can take minutes to load, though its atlas takes milliseconds to build
- **Input:** a file of 1,000,179 bytes, with one map of 4096 by 2048 that's painted all over 250,000
  times. Load it with `max_cells` of `4096 * 2048`. With index/archive and index/patch, it's:
  ```stet
  patches: List<Patch> =
    [Patch { label: 1, column: 0, row: 0, codes: List.filled(250_000, u32(72 * 65_536)) }]
  holders = List.filled_by(20, at => Holder.state("{at}"))
  maps: List<Revision> = [Revision { year: 0, patches: bytes.encode(patches) }]
  file = Archive { width: 4096, height: 2048, holders, maps }.write()
  ```
- **Right answer:** README.md says that a forged file is refused, or gives an atlas that someone
  could have built, and "takes the time and the memory of building it". So it should be refused, or
  load in milliseconds. The same atlas, saved again, is 177 bytes, and saves and loads in 6 ms.
- **What it did:** `Atlas.load` accepted it after 202 s. With 1,000 codes, in 4 KB, it took 0.9 s.
- **Who it hurts:** not a kiosk whose files come from the museum. But README.md's advice for other
  files, to limit their size, doesn't help, since this is far smaller than the benchmark's 17.5 MB.

### For the owner to decide
README.md or NOTES.md names each of these, so they aren't counted as bugs. Each was tried.
- **One disputed cell can take a whole pixel.** A map of 4096 by 2048 that's all Avar's, but for one
  cell that Avar and Bren dispute, is "disputed (Avar, Bren)" at scale 4096. The ticket's rule gives
  Avar. This is NOTES.md's open question. If the rest is Cole's, the pixel is Cole.
- **That exception needs the claimant's exact name.** If the dispute names "avar", the pixel is Avar.
  Nothing warns of a claimant who matches no state.
- **A file that's edited, and given a new checksum, loads without warning.** "Cole" became "Dole".
- **Damage to a file's first 12 bytes isn't reported as damage.** One flipped bit gives "this release
  can't read version 3 of the atlas format", which could send staff looking for an upgrade.
- **Two mistakes by a caller end the program.** One is `Builder.new(1 << 22, 1 << 22)`, which runs
  out of memory. The other is `atlas.holder` of a label that the builder gave out after `build`.
- **Memory can be more than README.md's "about 300 times" a file's size.** One lone cell in each leaf
  of a 4096 by 2048 map saves as 17 KB, and loads as an atlas of 4.7 MB by way of a builder of 8 MB.
  That's within the size limits.

### What was tried, and was right
- README.md's examples in a new project that added the package, the demo, and the benchmark, where
  the whole map at scale 4 took 4 ms.
- 16,000 random histories against a new plain model, a quarter each on 1, 2, 3 and 7 cores. They had
  sides from 1 to about 1,000, up to 600 maps and 65,536 holders, the least and greatest years, noise,
  and land that comes back. Windows, timelines, overviews, the transfers' areas and order, the size
  limits, and the bytes after carrying on partway all agreed, as did the loaded atlases.
- Noise, checkerboards and stripes at 4096 by 2048, maps of 1 by 2,000,000 both ways and of 20,000 by
  20,001, 300,000 maps that change and 3,000,000 that don't. The slowest call was saving noise with
  65,536 holders, at 8 s. Six tasks that asked for overviews at once got the same picture.
- Windows whose corners and sizes are negative, zero, at the edge or the extremes of an Int.
- Every cut of a small file, every flip of one or two of its bits, and the file twice. All were refused.

## 2027-01-09, at 86906b8, a second review

One bug, which stops a user from shipping. No wrong answer, lost data or panic. The code is as it was
for the review above, so its bug and its questions still stand.

### Bug: a program that imports the package can't be released
- **Input:** follow README.md in a new project, with stet 20270105-b000e3838. Run `stet new DIR tool`,
  empty its src/ and remove its test/, and run `stet add PATH/TO/THIS/FOLDER museum/borders`. Put
  README.md's first example in src/main.stet, as it stands, and run `stet release`.
- **Right answer:** a release in out/. SPEC.md asks for "a package that other programs import", and a
  release is how a Stet program ships. `stet run` of that project prints README.md's five lines.
- **What it did:** after about four minutes of proving, it built nothing, and said:
  ```text
  deps/museum.borders/index/atlas.stet:57: not proved: the step on proofs/builder.stet:93 isn't proved. The search reached its limit at the step at proofs/builder.stet:93.
    It couldn't prove `every at in 0..cells.size { Int(cells[at]) < limit }` (proofs/builder.stet:93).
    It first failed to prove what `label_is_known` requires at proofs/builder.stet:94, and went on without that line.
  release: FAILED: the claim at deps/museum.borders/index/atlas.stet:57 isn't proved.
  ```
  The user's own `stet prove` fails the same way. So does the release of a kiosk that only calls
  `Atlas.load` and `window`, and of a program that makes nearly every call.
- **What didn't help:** `--thorough --fresh`, copying this package's proofs/found/ into the project,
  or first running `stet prove deps`, which passes. `stet build` works, but isn't meant for shipping.
- **The gate doesn't show it.** In this folder, `stet prove --thorough --fresh`,
  `stet release --no-tests` and `stet release demo/main.stet` all pass. So check a fix from another
  project. Nothing that was tried suggests that the claim is false.

### For the owner to decide
- **`max_cells` doesn't limit a map's shape, and a thin map costs far more.** A blank Builder of 1 by
  8,388,608 takes 50 MB, where README.md's "a byte for every seven cells" gives 1.2 MB. A forged file
  of 4,772 bytes with 500 such blank maps passes `max_cells` of `4096 * 2048`, and takes 19 s to
  load. At 4096 by 2048 it takes 0.1 s. Building it is about as slow, and no real map has that shape.

### What was tried, and was right
All of it from another project that had added the package.
- 600 random histories against a new plain model, in a plain build, with `--no-avx512`, `--dev` and
  `--min`, and as Wasm, and 150 of them as JavaScript. The answers were right, and the saved bytes'
  checksums agreed. They had refused maps, copies of a builder that went their own way, and atlases
  that were built, or carried on from, partway.
- Nine histories in which one leaf changes on each of 140,000 maps, aimed at the limits on its dates,
  palettes, overlays, specks and inks, hidden or not. Each was saved and loaded, and every map checked.
- Building, saving, loading and zooming out inside a caller's parallel loop, in an isolated task, in
  a canceled task, and after 20 tasks had been stopped partway by a memory limit.
- Forged bodies that no `Archive` could write: counts up to 2^64 - 1, unknown fields and cases,
  2,000,000 levels of nesting, bad UTF-8, a year out of range, and an atlas inside an atlas. Each was
  refused as damaged, in 2 ms or less.
- Carrying on with all 65,536 labels and the greatest year used up, and names that are empty, have a
  NUL, differ only in how an accent is written, look like a dispute's or are 20 MB long.
- The whole of a 4096 by 2048 map at scales from 1 to 2048, with a dispute in every block of 4 by 4.
  That took under 60 ms with up to 300 claimants, and 0.5 s with 3,000.
