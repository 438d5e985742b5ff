// Checks README.md's rules for what loading costs, on the costliest files that we know of. Each is
// loaded by a process of its own, which reads its peak memory from Linux.
//
//     stet build slow/loading_costs.stet -o tmp/costs && tmp/costs

import borders { Atlas, Builder, Label, Rect }
import exec
import io
import ../index/patch { Patch }
import ../tests/support/forge

const file_name = "tmp/costly.atlas"

data Cost { memory: Int, time: Duration }
data OverRule { what: Text }

fn main() {
  match Env.args().first()?.utf8_lossy() else "" {
    "" => check_all()
    "builder" => report(() => { _ = Builder.new(1, 1 << 23) })
    else => report(() => { _ = Atlas.load(io.read(file_name), 1 << 23) })
  }
}

fn check_all() {
  blank = Cost { ..rule_for(1, 1 << 23, 1, 0), memory: 1024 + counted_cells(1, 1 << 23) / 4 }
  compare("a thin builder", exec.output("/proc/self/exe builder"), blank)

  check("a lone cell in each leaf", 4096, 2048, [in_each_leaf(4096, 2048, 1, 0)])
  check("thin blank maps", 1, 1 << 23, List.filled(500, []))
  check("many blank maps", 4096, 2048, List.filled(200_000, []))

  // In a map that's one cell high, a lone cell takes a byte, and changes a whole column of its
  // leaf.
  for (width, height) in [(1, 1), (33, 33), (1000, 600), (4096, 2048), (1, 1 << 16), (1 << 16, 1)] {
    size = "{width} by {height}"
    conquests = List.filled_by(300, map => conquest(1 + map % 2))
    check("conquests of {size}", width, height, conquests)
    crowded = List.filled_by(13, x => in_each_leaf(width, height, 1 + x, x)).join([])
    check("crowded leaves of {size}", width, height, [crowded] + List.filled(300, []))
    restless = List.filled_by(300, map => in_each_leaf(width, height, 1 + map % 19, map % 32))
    check("restless leaves of {size}", width, height, restless)
  }
}

fn conquest(label: Int) -> List<Patch> {
  forge.patches(Label(u16(label)), [forge.square(0, 0, 1 << 16)])
}

// Gives a label to the cell that's `x` along the top row of each leaf.
fn in_each_leaf(width: Int, height: Int, label: Int, x: Int) -> List<Patch> {
  var cells = List<Rect>()
  for top in 0..height by 32 {
    for left in x..width by 32 { cells.push(forge.cell(left, top)) }
  }

  forge.patches(Label(u16(label)), cells)
}

fn check(what: Str, width: Int, height: Int, maps: [List<Patch>]) {
  file = forge.archive(width, height, 20, maps).write()
  io.save(file_name, file)
  compare(what, exec.output("/proc/self/exe load"), rule_for(width, height, maps.size, file.size))
}

fn rule_for(width: Int, height: Int, map_count: Int, byte_count: Int) -> Cost {
  cells = counted_cells(width, height)
  Cost {
    memory: 1_000_000 + 3 * cells + 4000 * byte_count,
    time: 1ms + 1us * (2 * cells * map_count / 1000 + byte_count),
  }
}

fn counted_cells(width: Int, height: Int) -> Int { width.round_up(32) * height.round_up(32) }

fn compare(what: Str, reported: Str, rule: Cost) {
  [memory, micros] = reported.words().filter_map(word => word.to_int()) else panic("it has two")
  cost = Cost { memory, time: 1us * micros }
  Console.print("{what}: {cost.text()}, where the rules give {rule.text()}")
  if cost.memory > rule.memory or cost.time > rule.time { fail OverRule { what } }
}

fn Cost.text(self) -> Text { "{@memory.ceil_div(1_000_000)} MB and {@time.ms()} ms" }

// Prints how much some work adds to the peak, in bytes, and its time in microseconds.
fn report<E>(work: fn() fails E) {
  (peak, start) = (peak_memory(), Clock.monotonic())
  work()
  elapsed = Clock.monotonic() - start
  Console.print("{peak_memory() - peak} {elapsed.micros()}")
}

fn peak_memory() -> Int {
  status = io.read("/proc/self/status").utf8_lossy()
  line = status.lines().first_where(each_line => each_line.starts_with("VmHWM:"))
    else panic("Linux has it")
  1024 * (line.words().get(1)?.to_int() else panic("it's in KB"))
}
