// Chooses the starting centres by greedy k-means++ on a sample. It runs on one thread and uses only
// integers, so the choice depends on nothing but the syllables and their order, the known centres
// and the seed.

import random
import ./geometry { Point, Syllable, point_of, squared_distance, steps_per_unit }
import ./rows { Row, halves_of, lanes, row_at }

const sample_size = 16_384
const candidates_per_centre = 8

// Beside known centres, a new kind that's one syllable in 200 may have only a twentieth of the
// cost. Eight draws would usually miss it, but this many all but never do.
const candidates_beside_known = 256

// A syllable's cost is its squared distance from the nearest centre so far, in whole units.
const max_cost = 4 * 255 * 255
const squared_steps_per_cost = steps_per_unit * steps_per_unit
type Cost = i32 where 0 <= it <= max_cost
type Gap = i16 where -255 <= it <= 255

// Splitting a common kind can save more cost than a rare new kind has in all. So beside known
// centres, a candidate in a distinct kind comes before one that would only split another. These say
// how far from every centre such a kind is, and how much of the sample shows that it's there.
const distant_cost = 40 * 40
const sample_per_witness = 1000
const min_witnesses = 3

// A draw passes over this many costs at a time.
const block_size = 128

// Returns the known centres, and then new ones to make up the count. Those differ from all before
// them, unless the song has too few such syllables.
pub fn starting_centres(
  syllables: [Syllable],
  count: Size,
  seed: Int,
  known: [Point] = [],
) -> List<Point> {
  require syllables.size >= 1, count >= 1, known.size <= count
  claim result.size == count, result[..known.size] == known

  if known.size == count { return known }

  var rng = random.new(seed)
  sample = draw_sample(syllables, edit rng)
  var centres = spread_over(sample, count, known, edit rng)
  add_unsampled(syllables, count, edit centres)

  // These lose every tie with the first centre, so they start out empty.
  first = centres[0]
  centres.grow_to(count, first)
  centres
}

fn draw_sample(syllables: [Syllable], edit rng: random.Rng) -> List<Syllable> {
  if syllables.size <= sample_size { return syllables.list() }

  // Drawing the places first lets their cache misses overlap.
  places = List.filled_by(sample_size, _ => rng.below(syllables.size))
  places.map(at => syllables[at])
}

// Follows the known centres with different points of the sample, until there are `count` in all or
// the sample has no more.
fn spread_over(
  take sample: List<Syllable>,
  count: Size,
  known: [Point],
  edit rng: random.Rng,
) -> List<Point> {
  require known.size < count
  claim known.size <= result.size <= count, result[..known.size] == known

  // The last row is padded with syllables that cost nothing.
  drawn = sample.size
  var costs = sample.map(syllable => cost_from(known, syllable))
  sample.grow_to(drawn.round_up(lanes), [0; 4])
  costs.grow_to(sample.size, 0)

  var centres = copy known
  if known.is_empty() {
    first = sample[rng.below(drawn)]
    centres.push(point_of(first))
    lower_costs(first, sample, edit costs)
  }

  draws = if known.is_empty() { candidates_per_centre } else { candidates_beside_known }
  while centres.size < count {
    candidates = draw_candidates(costs, draws, edit rng)
    if candidates.is_empty() { break }

    var best = candidates.min_by(at => total_cost_with(sample[at], sample, costs)) else never
    if not known.is_empty() and only_splits_a_kind(best, sample, costs) {
      best = in_distinct_kind(sample, costs, drawn, edit rng) else best
    }

    centres.push(point_of(sample[best]))
    lower_costs(sample[best], sample, edit costs)
  }

  centres
}

fn only_splits_a_kind(candidate: Int, sample: [Syllable], costs: [Cost]) -> Bool {
  costs[candidate] < distant_cost and not catch_of(candidate, sample, costs).is_past_a_gap()
}

// Draws distant candidates, and returns the one that best fits a distinct kind, if any is in one.
fn in_distinct_kind(sample: [Syllable], costs: [Cost], drawn: Size, edit rng: random.Rng) -> Int? {
  distant: List<Cost> = costs.map(cost => if cost >= distant_cost { cost } else { 0 })
  witnesses = max(min_witnesses, drawn.ceil_div(sample_per_witness))
  var best: Int? = none, most = 0
  for candidate in draw_candidates(distant, candidates_beside_known, edit rng) {
    caught = catch_of(candidate, sample, costs)
    is_distinct = caught.is_past_a_gap() and caught.is_compact() and caught.nearby >= witnesses
    if is_distinct and caught.close_saving > most {
      (best, most) = (candidate, caught.close_saving)
    }
  }

  best
}

// The syllables that a candidate would take from the centres so far. What each saves tells how far
// it is along the way from its centre to the candidate: nothing at half way, and the candidate's
// own cost once it's level with it.
data Catch {
  midway: Int,  // How many are in the third quarter of the way.
  nearby: Int,  // How many are in the last quarter.
  saving: Int,  // The cost that they all save.

  // The cost that they'd save if they were twice as far from the candidate. This is greatest at a
  // kind's middle, where `saving` leans toward the fringe of a common neighbour.
  close_saving: Int,
}

// A kind thins out away from its centre, whatever its size and shape. If the syllables get thicker
// again, by more than the luck of the sample explains, they're of another.
fn Catch.is_past_a_gap(self) -> Bool { 3 * @nearby > 4 * @midway }

// Stray noises are too spread out for this.
fn Catch.is_compact(self) -> Bool { 3 * @close_saving > @saving }

simd fn catch_of(candidate: Int, sample: [Syllable], costs: [Cost]) -> Catch {
  require costs.size == sample.size, sample.size <= sample_size

  (centre, own_cost) = (sample[candidate], costs[candidate])
  var midway = [i32(0); lanes], nearby = [i32(0); lanes]
  var saving = [i32(0); lanes], close_saving = [i32(0); lanes], at: Size = 0
  while at + lanes <= sample.size {
    // This is why a lane's totals fit in an i32.
    invariant every k in 0..lanes { 0 <= midway[k] <= at and 0 <= nearby[k] <= at }
    invariant every k in 0..lanes { 0 <= saving[k] <= at / lanes * max_cost }
    invariant every k in 0..lanes { 0 <= close_saving[k] <= at / lanes * max_cost }

    squares = squared_distances(row_at(sample, at), centre)
    var saved: [Cost; lanes] = [0; lanes]
    for k in 0..lanes { saved[k] = max(costs[at + k] - squares[k], 0) }
    for k in 0..lanes { midway[k] += i32(0 < 2 * saved[k] <= own_cost) }
    for k in 0..lanes { nearby[k] += i32(saved[k] <= own_cost < 2 * saved[k]) }
    for k in 0..lanes { saving[k] += saved[k] }
    for k in 0..lanes { close_saving[k] += max(saved[k] - 3 * squares[k], 0) }
    at += lanes
  }

  Catch {
    midway: sum_of(midway),
    nearby: sum_of(nearby),
    saving: sum_of(saving),
    close_saving: sum_of(close_saving),
  }
}

inline fn sum_of(totals: [i32; lanes]) -> Int { totals.sum(total => Int(total)) }

// A known centre may lie between whole units. Rounding up means that a syllable costs nothing only
// if it's exactly at one.
fn cost_from(known: [Point], syllable: Syllable) -> Cost {
  var cost: Cost = max_cost
  for centre in known {
    squared = Int(squared_distance(point_of(syllable), centre))
    cost = min(cost, i32(squared.ceil_div(squared_steps_per_cost)))
  }

  cost
}

// Returns this many indexes, or an empty list if nothing has a cost.
fn draw_candidates(costs: [Cost], count: Size, edit rng: random.Rng) -> List<Int> {
  block_costs = costs.chunks(block_size).map(block => block.sum(cost => Int(cost)))
  if block_costs.sum() == 0 { return [] }
  List.filled_by(count, _ => draw_by_cost(costs, block_costs, edit rng))
}

// Returns an index, with a chance in proportion to its cost.
fn draw_by_cost(costs: [Cost], block_costs: [Int], edit rng: random.Rng) -> Int {
  // The draw is in squared steps. Drawing in squared units would change every seed's centres.
  var left = rng.below(block_costs.sum() * squared_steps_per_cost) / squared_steps_per_cost, at = 0
  while left >= block_costs[at / block_size] {
    left -= block_costs[at / block_size]
    at += block_size
  }

  while left >= costs[at] {
    left -= costs[at]
    at += 1
  }

  at
}

simd fn total_cost_with(centre: Syllable, sample: [Syllable], costs: [Cost]) -> Int {
  require costs.size == sample.size, sample.size <= sample_size

  var totals = [i32(0); lanes], at: Size = 0
  while at + lanes <= sample.size {
    // This is why a lane's total fits in an i32.
    invariant every k in 0..lanes { 0 <= totals[k] <= at / lanes * max_cost }

    squares = squared_distances(row_at(sample, at), centre)
    for k in 0..lanes { totals[k] += min(costs[at + k], squares[k]) }
    at += lanes
  }

  sum_of(totals)
}

simd fn lower_costs(centre: Syllable, sample: [Syllable], edit costs: [Cost]) {
  require costs.size == sample.size

  var at: Size = 0
  while at + lanes <= sample.size {
    squares = squared_distances(row_at(sample, at), centre)
    for k in 0..lanes { costs[at + k] = min(costs[at + k], squares[k]) }
    at += lanes
  }
}

inline fn squared_distances(row: Row, centre: Syllable) -> [Cost; lanes] {
  (even, odd) = (gaps<0>(row, centre), gaps<1>(row, centre))
  var squares: [Cost; lanes] = [0; lanes]
  for k in 0..lanes { squares[k] = pair_squared(even, k) + pair_squared(odd, k) }
  squares
}

// How far each syllable is from the centre in features f and f + 2. They're kept in pairs, since
// one instruction squares and adds two neighbouring i16s.
inline fn gaps<f>(row: Row, centre: Syllable) -> [Gap; 2 * lanes] {
  halves = halves_of(row)
  var pairs: [Gap; 2 * lanes] = [0; 2 * lanes]
  for k in 0..2 * lanes {
    pairs[k] = i16((halves[k] >> (8 * f)) & 255) - i16(centre[f + 2 * (k % 2)])
  }

  pairs
}

inline fn pair_squared(pairs: [Gap; 2 * lanes], k: Int) -> i32 {
  require 0 <= k < lanes

  i32(pairs[2 * k]) * i32(pairs[2 * k]) + i32(pairs[2 * k + 1]) * i32(pairs[2 * k + 1])
}

// If the sample had too little variety, this looks for the rare syllables that it missed.
fn add_unsampled(syllables: [Syllable], count: Size, edit centres: List<Point>) {
  claim centres.size <= max(old centres.size, count)

  var seen = Set.of(centres)
  for syllable in syllables {
    if centres.size >= count { return }
    point = point_of(syllable)
    if not seen.has(point) {
      seen.add(point)
      centres.push(point)
    }
  }
}
