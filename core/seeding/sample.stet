// The syllables that new centres are chosen from, and how badly the centres so far fit each.

import random
import ../geometry { Point, Syllable, point_of, squared_distance, steps_per_unit }
import ../rows { Row, halves_of, lanes, row_at }

pub const max_sample_size = 16_384

// A syllable's cost is its squared distance from the nearest centre so far, in whole units.
pub const max_cost = 4 * 255 * 255
const squared_steps_per_cost = steps_per_unit * steps_per_unit
pub type Cost = i32 where 0 <= it <= max_cost
type Gap = i16 where -255 <= it <= 255

// Both lists are padded to a whole number of rows, with syllables that cost nothing.
pub type Sample {
  pub readonly size: Size,  // This leaves out the padding.
  pub readonly syllables: List<Syllable>,
  pub readonly costs: List<Cost>,
} where costs.size == syllables.size, syllables.size <= max_sample_size

// A syllable of the sample that might become a centre.
pub data Candidate { syllable: Syllable, cost: Cost }

// The known centres are the centres so far.
pub fn Sample.draw(song: [Syllable], known: [Point], edit rng: random.Rng) -> Sample {
  var syllables = draw_syllables(song, edit rng)
  var costs = syllables.map(syllable => cost_from(known, syllable))
  size = syllables.size
  syllables.grow_to(size.round_up(lanes), [0; 4])
  costs.grow_to(syllables.size, 0)
  Sample { size, syllables, costs }
}

fn draw_syllables(song: [Syllable], edit rng: random.Rng) -> List<Syllable> {
  if song.size <= max_sample_size { return song.list() }

  // Drawing the places first lets their cache misses overlap.
  places = List.filled_by(max_sample_size, _ => rng.below(song.size))
  places.map(at => song[at])
}

// A known centre may lie between whole units. Rounding up means that a syllable costs nothing only
// if it's exactly at one.
fn cost_from(known: [Point], syllable: Syllable) -> Cost {
  var cost: Cost = max_cost
  for centre in known {
    squared = Int(squared_distance(point_of(syllable), centre))
    cost = min(cost, i32(squared.ceil_div(squared_steps_per_cost)))
  }

  cost
}

// Lowers the cost of each syllable that's nearer to this centre than to those before it.
pub simd fn Sample.add_centre(edit self, centre: Syllable) {
  edit costs = @costs[..]
  var at: Size = 0
  while at + lanes <= @syllables.size {
    squares = squared_distances(row_at(@syllables, at), centre)
    for k in 0..lanes { costs[at + k] = min(costs[at + k], squares[k]) }
    at += lanes
  }
}

// Each syllable has the same chance.
pub fn Sample.draw_any(self, edit rng: random.Rng) -> Candidate { @candidate(rng.below(@size)) }

// Draws this many candidates by their costs, and returns the one that would leave the least cost in
// all. It returns none if nothing has a cost.
pub fn Sample.best_of(self, count: Size, edit rng: random.Rng) -> Candidate? {
  places = draw_places(@costs, count, edit rng)
  @candidate(try places.min_by(at => @total_cost_with(@syllables[at])))
}

// Draws this many candidates by their costs, among those that cost at least `least`, if any do.
pub fn Sample.draw_costly(self, count: Size, least: Cost, edit rng: random.Rng) -> List<Candidate> {
  weights: List<Cost> = @costs.map(cost => if cost >= least { cost } else { 0 })
  draw_places(weights, count, edit rng).map(at => @candidate(at))
}

fn Sample.candidate(self, at: Int) -> Candidate {
  Candidate { syllable: @syllables[at], cost: @costs[at] }
}

// A draw passes over this many weights at a time.
pub const weights_per_stride = 128

// Each place's chance is in proportion to its weight. If they're all 0, nothing is drawn.
fn draw_places(weights: [Cost], count: Size, edit rng: random.Rng) -> List<Int> {
  strides = weights.chunks(weights_per_stride).map(stride => stride.sum(weight => Int(weight)))
  if strides.sum() == 0 { return [] }
  List.filled_by(count, _ => draw_place(weights, strides, edit rng))
}

// `strides` has the sum of each stride's weights.
fn draw_place(weights: [Cost], strides: [Int], edit rng: random.Rng) -> Int {
  // The draw is in squared steps. Drawing in squared units would change every seed's centres.
  var left = rng.below(strides.sum() * squared_steps_per_cost) / squared_steps_per_cost, at = 0
  while left >= strides[at / weights_per_stride] {
    left -= strides[at / weights_per_stride]
    at += weights_per_stride
  }

  while left >= weights[at] {
    left -= weights[at]
    at += 1
  }

  at
}

simd fn Sample.total_cost_with(self, centre: Syllable) -> Int {
  var totals = [i32(0); lanes], at: Size = 0
  while at + lanes <= @syllables.size {
    // This is why a lane's total fits in an i32.
    invariant every k in 0..lanes { 0 <= totals[k] <= at / lanes * max_cost }

    squares = squared_distances(row_at(@syllables, at), centre)
    for k in 0..lanes { totals[k] += min(@costs[at + k], squares[k]) }
    at += lanes
  }

  sum_of(totals)
}

pub inline fn sum_of(totals: [i32; lanes]) -> Int { totals.sum(total => Int(total)) }

pub inline fn squared_distances(row: Row, centre: Syllable) -> [Cost; lanes] {
  (even, odd) = (gaps<0>(row, centre), gaps<1>(row, centre))
  var squares: [Cost; lanes] = [0; lanes]
  for k in 0..lanes { squares[k] = pair_squared(even, k) + pair_squared(odd, k) }
  squares
}

// How far each syllable is from the centre in features f and f + 2. They're kept in pairs, since
// one instruction squares and adds two neighbouring i16s.
inline fn gaps<f>(row: Row, centre: Syllable) -> [Gap; 2 * lanes] {
  halves = halves_of(row)
  var pairs: [Gap; 2 * lanes] = [0; 2 * lanes]
  for k in 0..2 * lanes {
    pairs[k] = i16((halves[k] >> (8 * f)) & 255) - i16(centre[f + 2 * (k % 2)])
  }

  pairs
}

inline fn pair_squared(pairs: [Gap; 2 * lanes], k: Int) -> i32 {
  require 0 <= k < lanes

  i32(pairs[2 * k]) * i32(pairs[2 * k]) + i32(pairs[2 * k + 1]) * i32(pairs[2 * k + 1])
}
