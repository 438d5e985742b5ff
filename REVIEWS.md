# Reviews

## 2027-01-09, at ddeb61c

One minor bug, which needs a forged file. No wrong answer, lost data or panic from honest input.

### Bug: a forged file can take minutes to load, though its atlas takes milliseconds to build
- **Input:** a file of 1,000,179 bytes, with one map of 4096 by 2048 that's painted all over 250,000
  times. Load it with `max_cells` of `4096 * 2048`. With index/archive and index/patch, it's:
  ```stet
  patches: List<Patch> =
    [Patch { label: 1, column: 0, row: 0, codes: List.filled(250_000, u32(72 * 65_536)) }]
  holders = List.filled_by(20, at => Holder.state("{at}"))
  maps: List<Revision> = [Revision { year: 0, patches: bytes.encode(patches) }]
  file = Archive { width: 4096, height: 2048, holders, maps }.write()
  ```
- **Right answer:** README.md says that a forged file is refused, or gives an atlas that someone
  could have built, and "takes the time and the memory of building it". So it should be refused, or
  load in milliseconds. The same atlas, saved again, is 177 bytes, and saves and loads in 6 ms.
- **What it did:** `Atlas.load` accepted it after 202 s. With 1,000 codes, in 4 KB, it took 0.9 s.
- **Who it hurts:** not a kiosk whose files come from the museum. But README.md's advice for other
  files, to limit their size, doesn't help, since this is far smaller than the benchmark's 17.5 MB.

### For the owner to decide
README.md or NOTES.md names each of these, so they aren't counted as bugs. Each was tried.
- **One disputed cell can take a whole pixel.** A map of 4096 by 2048 that's all Avar's, but for one
  cell that Avar and Bren dispute, is "disputed (Avar, Bren)" at scale 4096. The ticket's rule gives
  Avar. This is NOTES.md's open question. If the rest is Cole's, the pixel is Cole.
- **That exception needs the claimant's exact name.** If the dispute names "avar", the pixel is Avar.
  Nothing warns of a claimant who matches no state.
- **A file that's edited, and given a new checksum, loads without warning.** "Cole" became "Dole".
- **Damage to a file's first 12 bytes isn't reported as damage.** One flipped bit gives "this release
  can't read version 3 of the atlas format", which could send staff looking for an upgrade.
- **Two mistakes by a caller end the program.** One is `Builder.new(1 << 22, 1 << 22)`, which runs
  out of memory. The other is `atlas.holder` of a label that the builder gave out after `build`.
- **Memory can be more than README.md's "about 300 times" a file's size.** One lone cell in each leaf
  of a 4096 by 2048 map saves as 17 KB, and loads as an atlas of 4.7 MB by way of a builder of 8 MB.
  That's within the size limits.

### What was tried, and was right
- README.md's examples in a new project that added the package, the demo, and the benchmark, where
  the whole map at scale 4 took 4 ms.
- 16,000 random histories against a new plain model, a quarter each on 1, 2, 3 and 7 cores. They had
  sides from 1 to about 1,000, up to 600 maps and 65,536 holders, the least and greatest years, noise,
  and land that comes back. Windows, timelines, overviews, the transfers' areas and order, the size
  limits, and the bytes after carrying on partway all agreed, as did the loaded atlases.
- Noise, checkerboards and stripes at 4096 by 2048, maps of 1 by 2,000,000 both ways and of 20,000 by
  20,001, 300,000 maps that change and 3,000,000 that don't. The slowest call was saving noise with
  65,536 holders, at 8 s. Six tasks that asked for overviews at once got the same picture.
- Windows whose corners and sizes are negative, zero, at the edge or the extremes of an Int.
- Every cut of a small file, every flip of one or two of its bits, and the file twice. All were refused.
