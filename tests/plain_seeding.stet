// The plain version of greedy k-means++ on a sample, which core/seeding/ is tested against.

import random
import ../core/geometry { Point, SquaredDistance, Syllable, point_of, squared_distance }

const sample_size = 16_384
const candidates_per_centre = 8
const candidates_beside_known = 256

// The known centres come first. The rest differ from all before them, if the song allows that.
pub fn starting_centres(
  syllables: [Syllable],
  count: Size,
  seed: Int,
  known: [Point] = [],
) -> List<Point> {
  require syllables.size >= 1, count >= 1

  var rng = random.new(seed)
  sample = draw_sample(syllables, edit rng)
  var centres = spread_over(sample, count, known, edit rng)
  add_unsampled(syllables, count, edit centres)

  // These lose every tie with the first centre, so they start out empty.
  first = centres[0]
  centres.grow_to(count, first)
  centres
}

fn draw_sample(syllables: [Syllable], edit rng: random.Rng) -> List<Point> {
  if syllables.size <= sample_size { return syllables.map(point_of) }
  List.filled_by(sample_size, _ => point_of(syllables[rng.below(syllables.size)]))
}

// Adds different points of the sample to the known ones, until there are `count` or it has no more.
fn spread_over(sample: [Point], count: Size, known: [Point], edit rng: random.Rng) -> List<Point> {
  var centres = copy known
  if centres.is_empty() { centres.push(sample[rng.below(sample.size)]) }

  // A point's cost is its squared distance from the nearest centre so far, rounded up to a whole
  // number of squared units.
  var costs = List.filled(sample.size, Int.max_value())
  for centre in centres { costs = costs_with(centre, sample, costs) }
  costs = costs.map(cost => cost.round_up(64 * 64))
  draws = if known.is_empty() { candidates_per_centre } else { candidates_beside_known }
  while centres.size < count and costs.any(cost => cost > 0) {
    candidates = List.filled_by(draws, _ => draw_by_cost(costs, edit rng))
    cheapest = candidates.min_by(at => costs_with(sample[at], sample, costs).sum()) else never
    best = if known.is_empty() { cheapest } else { distinct_or(cheapest, sample, costs, edit rng) }
    centres.push(sample[best])
    costs = costs_with(sample[best], sample, costs)
  }

  centres
}

// The cheapest stands if it's far from the centres, or has a gap before it. Otherwise it gives way
// to the closest fit among those that are both, and that have a compact group of syllables.
fn distinct_or(cheapest: Int, sample: [Point], costs: [Int], edit rng: random.Rng) -> Int {
  if is_far(costs[cheapest]) or is_past_a_gap(cheapest, sample, costs) { return cheapest }
  if not costs.any(is_far) { return cheapest }

  far_costs = costs.map(cost => if is_far(cost) { cost } else { 0 })
  candidates = List.filled_by(candidates_beside_known, _ => draw_by_cost(far_costs, edit rng))
  distinct = candidates.filter(at => {
    is_past_a_gap(at, sample, costs)
      and is_enough(count_in_last_quarter(at, sample, costs), sample.size)
      and 3 * savings(at, sample, costs, stretch: 2).sum() > savings(at, sample, costs).sum()
  })

  distinct.min_by(at => -savings(at, sample, costs, stretch: 2).sum()) else cheapest
}

fn is_far(cost: Int) -> Bool { cost >= (40 * 64).pow(2) }
fn is_enough(count: Int, total: Int) -> Bool { count >= 3 and 1000 * count >= total }

fn is_past_a_gap(candidate: Int, sample: [Point], costs: [Int]) -> Bool {
  before = savings(candidate, sample, costs).count(saved => 0 < saved <= costs[candidate] / 2)
  count_in_last_quarter(candidate, sample, costs) > before + before / 3
}

fn count_in_last_quarter(candidate: Int, sample: [Point], costs: [Int]) -> Int {
  savings(candidate, sample, costs).count(saved => costs[candidate] / 2 < saved <= costs[candidate])
}

// What each point would save by a centre at the candidate, with its distance multiplied by
// `stretch`.
fn savings(candidate: Int, sample: [Point], costs: [Int], stretch: Int = 1) -> List<Int> {
  List.filled_by(sample.size, at => {
    max(costs[at] - stretch * stretch * squared_distance(sample[at], sample[candidate]), 0)
  })
}

// Returns an index, with a chance in proportion to its cost.
fn draw_by_cost(costs: [Int], edit rng: random.Rng) -> Int {
  var left = rng.below(costs.sum())
  for at, cost in costs {
    if left < cost { return at }
    left -= cost
  }

  panic("the draw is below the total cost")
}

fn costs_with(centre: Point, sample: [Point], costs: [Int]) -> List<Int> {
  List.filled_by(sample.size, at => min(costs[at], Int(squared_distance(sample[at], centre))))
}

// If the sample had too little variety, this looks for the rare syllables that it missed.
fn add_unsampled(syllables: [Syllable], count: Size, edit centres: List<Point>) {
  var seen = Set.of(centres)
  for syllable in syllables {
    if centres.size >= count { return }
    point = point_of(syllable)
    if not seen.has(point) {
      seen.add(point)
      centres.push(point)
    }
  }
}
