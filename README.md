# birdsong
Groups birdsong syllables into a repertoire by k-means. The same syllables and seed give exactly the same labels and centres on a laptop as on a server.

Add it to your project with `stet add PATH/TO/THIS/FOLDER lab/birdsong`, and then:

```stet
import lab/birdsong { Options, Syllable }

fn main() {
  // Duration, pitch, sweep and noisiness, each scaled to run from 0 to 255.
  syllables: List<Syllable> = [[10, 200, 30, 5], [90, 40, 128, 60], [12, 203, 30, 5]]
  found = birdsong.cluster(syllables, Options { clusters: 2, seed: 7 })
  if not found.is_settled { Log.line("the centres were still moving") }

  for label, centre in found.centres {
    pitch = F64(centre[1]) / F64(birdsong.steps_per_unit)
    Console.print("cluster {label} has {found.sizes[label]}, with a mean pitch of {pitch}")
  }
}
```

| Option | Default | Meaning |
|-|-|-|
| `clusters` | 12 | How many centres to find, from 1 to 256 |
| `seed` | 0 | Decides the starting centres |
| `max_rounds` | 50 | The most times that the centres may move |
| `threads` | One for each core | The most threads to use, which never changes the answer |

`cluster` returns each syllable's label, the centres in 64ths of a unit, the clusters' sizes, how many rounds it ran and whether it settled. It fails only if there are no syllables. Like any k-means it finds a local best, so another seed may find a better repertoire. To make up some data, `import lab/birdsong/simulated` and call `simulated.song(count)`.

## The demo
This clusters fifty million made-up syllables. `--help` lists its options.

    stet build demo/main.stet -o tmp/demo
    tmp/demo
    tmp/demo --threads 1

On four cores with AVX-512, twelve clusters take 0.2 to 1.1 seconds, depending on the seed, and 256 clusters take 8. Each syllable needs five bytes beside its own four, so the demo peaks at 453 MB.

## How it works
The starting centres come from k-means++ on a sample. Each syllable then keeps a label, an upper bound on the distance to its own centre and a lower bound on the distance to any rival, as in Hamerly's algorithm. A round widens the bounds by how far the centres moved, and measures only the syllables whose bounds meet, sixteen at a time. Each thread adds up the syllables that changed cluster in its share, and those integer sums are merged when the round ends.

## What's proved
- A fresh bound is never rounded the wrong way.
- If a syllable's bounds held, they still hold when they're widened, wherever the centres moved.
- If its bounds hold and let it be skipped, it already has the label that measuring would give it: the nearest centre's, and the lowest in a tie.
- Adding to a cluster's sums, merging them and taking their mean are exact and can't overflow, for up to 2^48 syllables, which is the longest possible list. That limit is checked as they're added.
- A mean is rounded to the nearest 64th, with halves going up.

Those are about one syllable or one sum. The vector loops that measure distances and apply the bounds, and the rounds that use the sums, are only tested.

## What's tested
- Labels, centres, sizes and rounds equal those of a plain version that measures every distance from the same starting centres (tests/plain.stet). That's tried on generated inputs, ties, empty clusters and many ways of sharing the work, and on fifty million syllables with real threads.
- Fifty million syllables give the same repertoire on one core as on several, with or without AVX-512.
- Seeding, the share of distances that are skipped, and the five bytes for each syllable.
