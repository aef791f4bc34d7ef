// Times the clustering of eight songs into twelve clusters, and then of one of them into other
// numbers of clusters. The times go to standard error, so that two builds' answers can be compared.

import birdsong { Options, Syllable }
import cli
import codec
import sha256
import birdsong/simulated

// Times the clustering of simulated birdsong.
data Bench {
  syllables: Size = 50_000_000,  // how many syllables each song has
  seed: u32 = 1,                 // the first song's seed
}

Bench is cli.Cli

fn main() -> u8 {
  bench = cli.read<Bench>("bench") catch e { return cli.report(e) }
  first = Int(bench.seed)
  var total = 0s
  for seed in first..first + 8 {
    total += time(simulated.song(bench.syllables, seed: seed), Options { seed })
  }

  song = simulated.song(bench.syllables, seed: first)
  for clusters in [8, 14, 20, 24] { total += time(song, Options { clusters, seed: first }) }
  Log.line("{total.ms()} ms in all")
  0
}

fn time(song: [Syllable], options: Options) -> Duration {
  start = Clock.monotonic()
  found = birdsong.cluster(song, options)
  taken = Clock.monotonic() - start
  name = "seed {options.seed}, {options.clusters} clusters, {found.rounds} rounds"
  Log.line("{name}: {taken.ms()} ms, {found.measured.with_commas()} measured")
  Console.print("{name}: {found.centres} {found.sizes} {codec.hex(sha256.sha256(found.labels))}")
  taken
}
