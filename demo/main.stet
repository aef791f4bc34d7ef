// Makes up a song, clusters it and prints its repertoire. The time goes to standard error, so that
// the output of two runs can be compared.

import birdsong { ClusterCount, Options, Repertoire, ThreadCount }
import cli
import codec
import sha256
import birdsong/simulated

// Clusters simulated birdsong.
data Demo {
  syllables: Size = 50_000_000,     // how many syllables to make up
  kinds: simulated.KindCount = 12,  // how many kinds the bird sings
  clusters: ClusterCount = 12,      // how many clusters to look for
  seed: Int = 1,                    // decides the song and the starting centres
  rounds: Size = 50,                // the most rounds to run
  threads: ThreadCount?,            // the most threads to cluster on
}

Demo is cli.Cli

fn main() -> u8 {
  demo = cli.read<Demo>("demo") catch e { return cli.report(e) }
  syllables = simulated.song(demo.syllables, demo.kinds, demo.seed)
  options = Options {
    clusters: demo.clusters,
    seed: demo.seed,
    max_rounds: demo.rounds,
    threads: demo.threads,
  }

  start = Clock.monotonic()
  found = birdsong.cluster(syllables, options)
  Log.line("clustered in {(Clock.monotonic() - start).ms()} ms")
  print_repertoire(found)
  0
}

fn print_repertoire(found: Repertoire) {
  print_row(["label", "syllables", "duration", "pitch", "sweep", "noisiness"])
  for label, centre in found.centres {
    features = centre.map(steps => (F64(steps) / F64(birdsong.steps_per_unit)).to_fixed(2))
    print_row(["{label}", found.sizes[label].with_commas()] + features)
  }

  outcome = if found.is_settled { "settled" } else { "still moving" }
  Console.print("{outcome} after {found.rounds.with_noun("round", "rounds")}")
  skipped = 1.0 - F64(found.measured) / F64(found.labels.size * (found.rounds + 1))
  Console.print("{(100.0 * skipped).to_fixed(1)}% of the distances were skipped")
  Console.print("labels' SHA-256: {codec.hex(sha256.sha256(found.labels))}")
}

fn print_row(cells: [Text]) {
  Console.print(cells.map(cell => cell.pad_start(11)).join(""))
}
