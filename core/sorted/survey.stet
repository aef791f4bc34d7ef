// Finds which centres could be the nearest to a syllable of a cell, with a centre in each lane.

part proofs/survey

import masks
import ../bounds { lower_bound, upper_bound }
import ../geometry {
  Coordinate, Point, SquaredDistance, Syllable, feature_count, max_clusters, max_distance,
  pythagoras, squared_gap, steps_per_unit,
}
import ../model { beats, square, squared }
import ../proofs/gaps { gap, root_is_at_least, root_up }
import ../rows { lanes }
import ./grid { cell_width, is_in_cell }

// How far a syllable can be from the middle of its cell, in steps along one feature.
const half_width = (cell_width - 1) * steps_per_unit / 2

pub data Survey {
  anchor: u8,   // The centre that's nearest to the middle of the cell.
  margin: u16,  // From each syllable, centres that don't contend are this much further than it.
}

// Each syllable of the cell is nearer to the anchor than to this rival, by at least the margin.
pub spec fn Survey.rules_out(self, rival: Int, corner: Syllable, centres: [Point]) -> Bool {
  opaque

  every syllable: Syllable {
    if is_in_cell(syllable, corner) {
      beats(syllable, centres, @anchor, rival)
        and (@margin == 0 or gap(syllable, centres[@anchor], centres[rival]) >= @margin)
    }
  }
}

// Sixteen centres, with an array for each feature.
type CentreRow = [[Coordinate; lanes]; feature_count]

// The centres in rows. The last row is padded.
pub type Surveyor {
  count: Size,
  rows: List<CentreRow>,
  pub readonly centres: ProofOnly<List<Point>>,
}
  claim 1 <= @count <= max_clusters, @centres.size == @count
  claim @rows.size == (@count + lanes - 1) / lanes
  claim every label in 0..@count {
    centre_in(@rows[label / lanes], label % lanes) == @centres[label]
  }

pub fn Surveyor.of(centres: [Point]) -> Surveyor {
  require 1 <= centres.size <= max_clusters
  claim result.centres == centres

  blank: CentreRow = [[0; lanes]; feature_count]
  var rows = List.filled(centres.size.ceil_div(lanes), blank)
  for label, centre in centres {
    invariant rows.size == (centres.size + lanes - 1) / lanes
    invariant every done in 0..label {
      centre_in(rows[done / lanes], done % lanes) == centres[done]
    }

    for f in 0..feature_count { rows[label / lanes][f][label % lanes] = centre[f] }
  }

  Surveyor { count: centres.size, rows, centres: proof_only(centres) }
}

// Sets `contenders` to the anchor and each centre that beats it somewhere in the cell, in order.
pub simd fn Surveyor.survey(self, corner: Syllable, edit contenders: List<u8>) -> Survey {
  claim contenders.has(result.anchor), are_in_order(contenders, @centres.size)
  claim every label in 0..@centres.size {
    contenders.has(u8(label)) or result.rules_out(label, corner, @centres)
  }

  middle = middle_of(corner)
  (anchor, to_anchor) = @nearest_to(middle)
  var centre: Point = [0; feature_count]
  for f in 0..feature_count { centre[f] = @rows[anchor / lanes][f][anchor % lanes] }
  prove centre == @centres[anchor]

  var least_lead = i32(max_distance * max_distance)
  contenders.clear()
  for r, row in @rows {
    invariant every label in 0..min(r * lanes, @count) {
      contenders.has(u8(label)) or trails(middle, @centres, anchor, label, least_lead)
    }

    real = i32(min(@count - r * lanes, lanes))
    leads = leads_over(row, real, middle, centre, to_anchor)

    (found, row_lead) = sift(leads, real, i32(anchor - r * lanes))
    least_lead = min(least_lead, row_lead)
    push_lanes(found, r * lanes, proof_only(Int(real)), edit contenders)
  }

  margin = margin_for(least_lead, squared_reach(corner, centre))
  survey = Survey { anchor: u8(anchor), margin }
  prove every label in 0..@count {
    if trails(middle, @centres, anchor, label, least_lead) {
      survey.rules_out(label, corner, @centres)
    }
  } by {
    trailing_rules_out(survey, corner, @centres, label, least_lead)
  }

  survey
}

// The labels are below `end`, and none is repeated.
pub spec fn are_in_order(labels: [u8], end: Int) -> Bool {
  every j in 0..labels.size {
    labels[j] < end and every i in 0..j { labels[i] < labels[j] }
  }
}

// Returns the label of the centre that's nearest to the middle of a cell, and its squared distance.
inline fn Surveyor.nearest_to(self, middle: Point) -> (Int, SquaredDistance) {
  claim 0 <= result.0 < @count and result.1 == pythagoras(middle, @centres[result.0])

  var anchor = 0, least = i32.max_value()
  for r, row in @rows {
    invariant if r == 0 {
      least == i32.max_value()
    } else {
      0 <= anchor < @count and least == pythagoras(middle, @centres[anchor])
    }

    (lane, row_least) = least_of(squared_distances(middle, row, @count - r * lanes))
    anchor = if row_least < least { r * lanes + lane } else { anchor }
    least = min(least, row_least)
  }

  (anchor, least)
}

// Returns the first lane that has the least value, and that value.
inline fn least_of(squares: [SquaredDistance; lanes]) -> (Int, i32) {
  claim 0 <= result.0 < lanes and squares[result.0] == result.1
  claim result.0 == 0 or result.1 < squares[0]

  var least = i32.max_value()
  for k in 0..lanes { least = min(least, squares[k]) }
  (masks.first_set_bit(masks.bitmask_x16(k => squares[k] == least)), least)
}

// The anchor's lead over a rival is the difference of their squared distances. It's least at the
// corner that lies furthest toward the rival.
inline fn leads_over(
  row: CentreRow,
  real: i32,
  middle: Point,
  anchor: Point,
  to_anchor: SquaredDistance,
) -> [i32; lanes] {
  proved require to_anchor == pythagoras(middle, anchor)
  claim every k in 0..lanes {
    k >= real or result[k] == lead(middle, anchor, centre_in(row, k))
  }

  squares = squared_distances(middle, row, real)
  var leads = [i32(0); lanes]
  for k in 0..lanes {
    apart = i32((row[0][k] - anchor[0]).abs() + (row[1][k] - anchor[1]).abs())
      + i32((row[2][k] - anchor[2]).abs() + (row[3][k] - anchor[3]).abs())
    leads[k] = squares[k] - to_anchor - 2 * half_width * apart
  }

  leads
}

// Returns a mask of the real lanes that contend, and the least lead over the others. A lower label
// wins a tie, so a lead of 0 isn't enough up to `last_to_tie`.
inline fn sift(take leads: [i32; lanes], real: i32, last_to_tie: i32) -> (u64, i32) {
  claim result.1 >= 0
  claim every k in 0..64 {
    if has_bit(result.0, k) { k < real }
  }

  claim every k in 0..lanes {
    k >= real or has_bit(result.0, k) or (old leads)[k] >= max(Int(result.1), Int(k <= last_to_tie))
  }

  var needed = [i32(0); lanes], least = i32.max_value()
  for k in 0..lanes {
    needed[k] = if i32(k) <= last_to_tie { 1 } else { 0 }
  }

  for k in 0..lanes {
    leads[k] = if i32(k) < real { leads[k] } else { i32.max_value() }
  }

  found = u64(masks.bitmask_x16(k => leads[k] < needed[k]))
  for k in 0..lanes {
    leads[k] = if leads[k] < needed[k] { i32.max_value() } else { leads[k] }
  }

  for k in 0..lanes { least = min(least, leads[k]) }
  (found, least)
}

// Adds the label of each lane in the mask, given the first lane's.
inline fn push_lanes(mask: u64, first: Size, real: ProofOnly<Int>, edit labels: List<u8>) {
  proved require are_in_order(labels, first),
    real >= 0,
    every k in 0..64 {
      if has_bit(mask, k) { k < real }
    }

  claim are_in_order(labels, first + real)
  claim every label: u8 {
    if (old labels).has(label) or has_bit(mask, label - first) { labels.has(label) }
  }

  var left = mask
  spec var from = 0
  while left != 0 {
    invariant 0 <= from <= real, are_in_order(labels, first + from)
    invariant every k in 0..64 { has_bit(left, k) == (k >= from and has_bit(mask, k)) }
    invariant every label: u8 {
      if (old labels).has(label) or (label < first + from and has_bit(mask, label - first)) {
        labels.has(label)
      }
    }

    lane = masks.first_set_bit(left)
    labels.push(u8(first + lane))
    left = masks.clear_first_set_bit(left)
    spec from = lane + 1
  }
}

// A lead is worth the least distance where the anchor is furthest. The extra step pays for rounding
// a nearer syllable's distance up, since a margin is the gap between bounds in whole steps.
inline fn margin_for(least_lead: i32, furthest: i32) -> u16 {
  lower_bound(furthest + least_lead).saturating_sub(upper_bound(furthest) + 1)
}

// The squared distance from a centre to the furthest syllable that a cell could have.
pub inline fn squared_reach(corner: Syllable, centre: Point) -> i32 {
  claim every syllable: Syllable {
    if is_in_cell(syllable, corner) { squared(syllable, centre) <= result }
  }

  middle = middle_of(corner)
  var sum = 0
  for f in 0..feature_count {
    furthest = (Int(middle[f]) - centre[f]).abs() + half_width
    sum += furthest * furthest
  }

  prove every syllable: Syllable {
    if is_in_cell(syllable, corner) { squared(syllable, centre) <= sum }
  } by {
    reach_is_furthest(syllable, corner, middle, centre)
  }

  i32(sum)
}

inline fn middle_of(corner: Syllable) -> Point {
  claim is_middle(result, corner)

  var middle: Point = [0; feature_count]
  for f in 0..feature_count { middle[f] = i16(corner[f]) * steps_per_unit + half_width }
  middle
}

// The lanes after the first `real` get a distance that no cell's middle has from any centre.
inline fn squared_distances(point: Point, row: CentreRow, real: Int) -> [SquaredDistance; lanes] {
  claim every k in 0..lanes {
    result[k]
      == if k < real { pythagoras(point, centre_in(row, k)) } else { max_distance * max_distance }
  }

  var squares: [SquaredDistance; lanes] = [0; lanes]
  for k in 0..lanes {
    squares[k] = squared_gap(row[0][k], point[0])
      + squared_gap(row[1][k], point[1])
      + squared_gap(row[2][k], point[2])
      + squared_gap(row[3][k], point[3])
  }

  end = i32(real)
  for k in 0..lanes {
    squares[k] = if i32(k) < end { squares[k] } else { max_distance * max_distance }
  }

  squares
}
