// Checks that a hundred tries of fifty million syllables take about as long as two, if the first
// fits perfectly. test/perfect_fit.sh runs this.

import birdsong { Options, Repertoire, Syllable }
import random

data WrongAnswer {}
data TooSlow { two: Duration, hundred: Duration }

fn timed(song: [Syllable], tries: birdsong.TryCount) -> (Repertoire, Duration) {
  start = Clock.monotonic()
  found = birdsong.cluster(song, Options { clusters: 12, tries, with_scatter: true })
  (found, Clock.monotonic() - start)
}

fn main() {
  var rng = random.new(1)
  values: List<Syllable> = List.filled_by(8, _ => u32.wrap(rng.next()).le_bytes())
  song = List.filled_by(50_000_000, _ => values[rng.below(values.size)])

  (alone, _) = timed(song, 1)
  (_, two) = timed(song, 2)
  (best, hundred) = timed(song, 100)
  if best != alone or best.seed != 0 or best.scatter?.sum() != 0 { fail WrongAnswer {} }

  // This allows for a busy machine. Running every try would take over thirty times as long.
  if hundred > two * 5 { fail TooSlow { two, hundred } }
  Console.print("two tries took {two}, and a hundred took {hundred}")
}
