// Chooses the starting centres by greedy k-means++ on a sample: each is the best fit among some
// candidates, which are drawn where the centres so far fit badly. Beside known centres there are
// many more candidates, and one in a distinct kind comes before one that would only split a kind.
//
// It runs on one thread and uses only integers, so the choice depends on nothing but the syllables
// and their order, the known centres and the seed. Seeds are published, so no draw may change.

import random
import ../geometry { Point, Syllable, point_of }
import ../model { centres_of }
import ../request { Known }
import ./distinct { best_in_distinct_kind, distant_cost, only_splits_a_kind }
import ./sample { Candidate, Sample }

const candidates_per_centre = 8

// Beside known centres, a new kind that's one syllable in 200 may have only a twentieth of the
// cost. Eight draws would usually miss it, but this many all but never do.
const candidates_beside_known = 256

// Returns the known centres, and then new ones to make up the count. Those differ from all before
// them, unless the song has too few such syllables.
pub fn starting_centres(
  syllables: [Syllable],
  count: Size,
  seed: Int,
  known: [Known] = [],
) -> List<Point> {
  require syllables.size >= 1, count >= 1, known.size <= count
  claim result.size == count, result[..known.size] == centres_of(known)

  var centres = known.map(each => each.centre)
  if centres.size == count { return centres }

  var rng = random.new(seed)
  var sample = Sample.draw(syllables, centres, edit rng)
  while centres.size < count {
    next = if centres.is_empty() {
      sample.draw_any(edit rng)
    } else if known.is_empty() {
      sample.best_of(candidates_per_centre, edit rng)
    } else {
      best_beside_known(sample, edit rng)
    }

    chosen = next else break
    centres.push(point_of(chosen.syllable))
    sample.add_centre(chosen.syllable)
  }

  add_unsampled(syllables, count, edit centres)

  // These lose every tie with the first centre, so they start out empty.
  first = centres[0]
  centres.grow_to(count, first)
  centres
}

// Returns none if the whole sample is already at a centre.
fn best_beside_known(sample: Sample, edit rng: random.Rng) -> Candidate? {
  best = try sample.best_of(candidates_beside_known, edit rng)
  if not only_splits_a_kind(best, sample) { return best }

  distant = sample.draw_costly(candidates_beside_known, distant_cost, edit rng)
  best_in_distinct_kind(distant, sample) else best
}

// If the sample had too little variety, this looks for the rare syllables that it missed.
fn add_unsampled(syllables: [Syllable], count: Size, edit centres: List<Point>) {
  claim centres.size <= max(old centres.size, count)

  var seen = Set.of(centres)
  for syllable in syllables {
    if centres.size >= count { return }
    point = point_of(syllable)
    if not seen.has(point) {
      seen.add(point)
      centres.push(point)
    }
  }
}
