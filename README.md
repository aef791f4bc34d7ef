# birdsong
Groups birdsong syllables into a repertoire by k-means. The same syllables and seed give exactly the same labels and centres on a laptop as on a server.

Add it to your project with `stet add PATH/TO/THIS/FOLDER lab/birdsong`, and then:

```stet
import lab/birdsong { Options, Syllable }

fn main() {
  // Duration, pitch, sweep and noisiness, each scaled to run from 0 to 255.
  syllables: List<Syllable> = [[10, 200, 30, 5], [90, 40, 128, 60], [12, 203, 30, 5]]
  found = birdsong.cluster(syllables, Options { clusters: 2, seed: 7 })
  if not found.is_settled { Log.line("the centres were still moving") }

  for label, centre in found.centres {
    pitch = F64(centre[1]) / F64(birdsong.steps_per_unit)
    Console.print("cluster {label} has {found.sizes[label]}, with a mean pitch of {pitch}")
  }
}
```

| Option | Default | Meaning |
|-|-|-|
| `clusters` | 12 | How many centres to find, from 1 to 256 |
| `seed` | 0 | Decides the starting centres |
| `max_rounds` | 50 | The most times that the centres may move |
| `threads` | One for each core | The most threads to use, which never changes the answer |

`cluster` returns each syllable's label, the centres in 64ths of a unit, the clusters' sizes, how many rounds it ran and whether it settled. It fails only if there are no syllables. Like any k-means it finds a local best, so another seed may find a better repertoire. To make up some data, `import lab/birdsong/simulated` and call `simulated.song(count)`.

## The demo
This clusters fifty million made-up syllables. `--help` lists its options.

    stet build demo/main.stet -o tmp/demo
    tmp/demo
    tmp/demo --threads 1

On four cores with AVX-512, twelve clusters take 0.05 to 0.15 seconds, depending on the seed, and 256 clusters take about 1.1. Each syllable needs two or three bytes beside its own four, so the demo peaks at 310 to 360 MB, or 405 with 256 clusters. The grid's tables add to that, which shows on shorter songs: a million syllables peak at about 17 MB.

bench/main.stet times eight such songs in twelve clusters, and one of them in 8, 14, 20 and 24. That clustering takes about 1.1 seconds in all.

## How it works
The starting centres come from k-means++ on a sample. As in Hamerly's algorithm, a syllable has an upper bound on the distance to its own centre and a lower bound on the distance to any rival. They're kept as their difference, a *margin*. A round narrows the margins by how far the centres moved, and measures only the syllables whose margins have run out, sixteen at a time. Each thread keeps integer sums for its share, which are merged when the round ends.

A long song is first sorted into the cells of a grid, 16 units wide. A cell's syllables share one margin against the centres that can't reach them. Where several centres contend for a cell, each syllable has a one-byte margin of its own too, unless the centres are moving too fast for it to last. The doubtful ones are copied to a watch list, so that a round needn't read the rest. The labels are measured once, at the end.

Syllables that are too few or too thinly spread for the grid, or that fill fewer cells than there are clusters, stay unsorted. Each then keeps a label and a two-byte margin.

## What's proved
- A bound on a distance is never rounded the wrong way, and an unsorted syllable's fresh margin is no wider than the gap between its bounds.
- If a syllable's two-byte margin held against every rival, it still holds when it's narrowed, or else it's in doubt, wherever the centres moved.
- If that margin holds and lets it be skipped, it already has the label that measuring would give it: the nearest centre's, and the lowest in a tie.
- Adding to a cluster's sums, merging them and taking their mean are exact and can't overflow, for up to 2^48 syllables, which is the longest possible list. That limit is checked as they're added.
- A mean is rounded to the nearest 64th, with halves going up.

Those are about one syllable or one sum. The rest is only tested: the vector loops that measure distances and apply the margins, the rounds that use the sums, and all of the grid. That includes its sort, which centres contend for a cell, the margins of cells and the one-byte margins, and a cell's own sums.

## What's tested
- Labels, centres, sizes and rounds equal those of a plain version that measures every distance (tests/plain.stet). That's tried both sorted and unsorted, on generated inputs, ties, empty clusters and many ways of sharing the work, and on fifty million syllables with real threads.
- The starting centres equal those of a plain version too (tests/plain_seeding.stet).
- The grid's sums stay true when centres jump about or creep across a cell.
- Fifty million syllables give the same repertoire on one core as on several, with or without AVX-512.
- A simulated song is the same whether it's made up in vector lanes or a syllable at a time.
- The share of distances that are skipped, and the bytes for each syllable: two for sorting, one for a label, and one for a margin with at most half of a cell on its watch list. An unsorted syllable takes three.
