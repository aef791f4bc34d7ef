// Makes up a song, clusters it and prints its repertoire. The time goes to standard error, so that
// the output of two runs can be compared.

import birdsong { ClusterCount, Known, Options, Repertoire, ThreadCount, TryCount }
import cli
import codec
import sha256
import birdsong/simulated

type LessonSize = Int where it >= 1

// Clusters simulated birdsong.
data Demo {
  syllables: Size = 50_000_000,     // how many syllables to make up
  kinds: simulated.KindCount = 12,  // how many kinds the bird sings
  clusters: ClusterCount = 12,      // how many clusters to look for
  seed: Int = 1,                    // decides the song and the starting centres
  tries: TryCount = 1,              // how many seeds to try, keeping the best fit
  rounds: Size = 50,                // the most rounds to run
  threads: ThreadCount?,            // the most threads to cluster on
  learn: LessonSize?,               // learn from the first N, and label all by that
  fit: Bool,                        // add each cluster's root mean square distance, in units
}

Demo is cli.Cli

fn main() -> u8 {
  demo = cli.read<Demo>("demo") catch e { return cli.report(e) }
  if demo.learn is some(count) and count > demo.syllables {
    return cli.report(cli.invalid("demo", "--learn is more than the song's syllables"))
  }

  syllables = simulated.song(demo.syllables, demo.kinds, demo.seed)
  var options = Options {
    clusters: demo.clusters,
    seed: demo.seed,
    max_rounds: demo.rounds,
    threads: demo.threads,
    tries: demo.tries,
  }

  start = Clock.monotonic()
  if demo.learn is some(count) {
    learned = birdsong.cluster(syllables[..count], options)
    print_winner(learned, options.tries)
    Console.print("learned from the first {count.with_commas()}: {outcome(learned)}")
    options.known = learned.centres.map(Known.held)
    options.tries = 1
  }

  found = birdsong.cluster(syllables, Options { ..options, with_scatter: demo.fit })
  Log.line("clustered in {(Clock.monotonic() - start).ms()} ms")
  print_winner(found, options.tries)
  print_repertoire(found)
  0
}

fn print_winner(found: Repertoire, tries: TryCount) {
  if tries == 1 { return }
  var line = "seed {found.seed} was the best of {tries} tries"
  if not found.is_settled {
    line += " once settled, but stopped at the cap, where it may fit worse than one try"
  }

  Console.print(line)
}

fn print_repertoire(found: Repertoire) {
  var headings: List<Text> = ["label", "syllables", "duration", "pitch", "sweep", "noisiness"]
  if found.scatter is not none { headings.push("rms") }
  var rows: List<List<Text>> = [headings]
  for label, centre in found.centres {
    features = centre.map(steps => (F64(steps) / F64(birdsong.steps_per_unit)).to_fixed(2))
    var cells = ["{label}", found.sizes[label].with_commas()] + features
    if found.scatter is some(scatter) {
      cells.push(rms_distance(scatter[label], found.sizes[label]))
    }

    rows.push(cells)
  }

  print_table(rows)
  Console.print(outcome(found))
  skipped = 1.0 - F64(found.measured) / F64(found.labels.size * (found.rounds + 1))
  Console.print("{(100.0 * skipped).to_fixed(1)}% of the distances were skipped")
  Console.print("labels' SHA-256: {codec.hex(sha256.sha256(found.labels))}")
}

fn outcome(found: Repertoire) -> Text {
  state = if found.is_settled { "settled" } else { "still moving" }
  "{state} after {found.rounds.with_noun("round", "rounds")}"
}

fn rms_distance(scatter: i128, size: Size) -> Text {
  if size == 0 { return "-" }
  ((F64(scatter) / F64(size)).sqrt() / F64(birdsong.steps_per_unit)).to_fixed(2)
}

const min_column_width = 11

// A column widens if it has to, to keep a space before each of its cells.
fn print_table(rows: [List<Text>]) {
  var widths = List.filled(rows[0].size, min_column_width)
  for row in rows {
    for column, cell in row { widths[column] = max(widths[column], cell.size + 1) }
  }

  for row in rows {
    Console.print(List.filled_by(row.size, at => row[at].pad_start(widths[at])).join(""))
  }
}
