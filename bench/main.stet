// Times building an atlas of 500 large maps, and each kind of question.

import borders { Atlas, Label, Rect, Year }
import random
import extra/timing
import ./world

const screen = Rect { x: 0, y: 0, width: 1920, height: 1080 }

data Question { year: Year, other_year: Year, window: Rect }

fn main() {
  atlas = timed_build()
  questions = timing.inputs(random_questions())
  var frame = List.filled(screen.width * screen.height, Label(0))
  report = timing.run((edit bench) => {
    bench.time("draw a screen", questions, ask => {
      atlas.draw(ask.year, ask.window, edit frame)
      frame[0]
    })

    bench.time("label_at", questions, ask => atlas.label_at(ask.year, ask.window.x, ask.window.y))
    bench.time("timeline", questions, ask => atlas.timeline(ask.window.x, ask.window.y))
    bench.time("changes, next map", questions, ask => {
      atlas.changes(ask.year, ask.year + 4, atlas.bounds).size
    })

    bench.time("changes, any two", questions, ask => {
      atlas.changes(ask.year, ask.other_year, atlas.bounds).size
    })
  })

  Console.print(report.text())
}

fn timed_build() -> Atlas {
  var builder = world.new_builder(), adding = 0s
  world.play((year, cells) => {
    start = Clock.monotonic()
    builder.add(year, cells)
    adding += Clock.monotonic() - start
  })

  start = Clock.monotonic()
  atlas = builder.build()
  Console.print("{world.map_count} maps of {world.width} by {world.height} added in {adding}")
  Console.print("{atlas.entry_count().with_commas()} entries packed in {Clock.monotonic() - start}")
  atlas
}

fn random_questions() -> List<Question> {
  var rng = random.new(1)
  List.filled_by(64, _ => Question {
    year: world.year_of(rng.below(world.map_count)),
    other_year: world.year_of(rng.below(world.map_count)),
    window: Rect {
      ..screen,
      x: rng.below(world.width - screen.width),
      y: rng.below(world.height - screen.height),
    },
  })
}
