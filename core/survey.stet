// Finds which centres could be the nearest to a syllable of a cell, with a centre in each lane.

import masks
import ./bounds { lower_bound, upper_bound }
import ./geometry {
  Coordinate, Point, SquaredDistance, Syllable, feature_count, max_clusters, max_distance,
  squared_gap, steps_per_unit,
}
import ./grid { cell_width }
import ./rows { lanes }

// How far a syllable can be from the middle of its cell, in steps along one feature.
const half_width = (cell_width - 1) * steps_per_unit / 2

pub data Survey {
  anchor: u8,   // The centre that's nearest to the middle of the cell.
  margin: u16,  // From each syllable, centres that don't contend are this much further than it.
}

// The centres in rows, with an array for each feature. The last row is padded.
pub type Surveyor { count: Size, rows: List<[[Coordinate; lanes]; feature_count]> }

pub fn Surveyor.of(centres: [Point]) -> Surveyor {
  require 1 <= centres.size <= max_clusters

  blank: [[Coordinate; lanes]; feature_count] = [[0; lanes]; feature_count]
  var rows = List.filled(centres.size.ceil_div(lanes), blank)
  for label, centre in centres {
    for f in 0..feature_count { rows[label / lanes][f][label % lanes] = centre[f] }
  }

  Surveyor { count: centres.size, rows }
}

// Sets `contenders` to the anchor and each centre that beats it somewhere in the cell, in order.
pub simd fn Surveyor.survey(self, corner: Syllable, edit contenders: List<u8>) -> Survey {
  middle = middle_of(corner)
  var anchor = 0, least = i32.max_value()
  for r, row in @rows {
    squares = squared_distances(middle, row, @count - r * lanes)
    var row_least = i32.max_value()
    for k in 0..lanes { row_least = min(row_least, squares[k]) }
    first = r * lanes + masks.first_set_bit(masks.bitmask_x16(k => squares[k] == row_least))
    anchor = if row_least < least { first } else { anchor }
    least = min(least, row_least)
  }

  var centre: Point = [0; feature_count]
  for f in 0..feature_count { centre[f] = @rows[anchor / lanes][f][anchor % lanes] }

  // The anchor's lead over a rival is the difference of their squared distances. It's least at the
  // corner that lies furthest toward the rival.
  to_anchor: SquaredDistance = least
  var least_lead = i32(max_distance * max_distance)
  contenders.clear()
  for r, row in @rows {
    real = i32(min(@count - r * lanes, lanes))
    squares = squared_distances(middle, row, real)
    var leads = [i32(0); lanes]
    for k in 0..lanes {
      apart = i32((row[0][k] - centre[0]).abs() + (row[1][k] - centre[1]).abs())
        + i32((row[2][k] - centre[2]).abs() + (row[3][k] - centre[3]).abs())
      leads[k] = squares[k] - to_anchor - 2 * half_width * apart
    }

    // A lower label wins a tie.
    last_to_tie = i32(anchor - r * lanes)
    var needed = [i32(0); lanes]
    for k in 0..lanes {
      needed[k] = if i32(k) <= last_to_tie { 1 } else { 0 }
    }

    for k in 0..lanes {
      leads[k] = if i32(k) < real { leads[k] } else { i32.max_value() }
    }

    var found = u64(masks.bitmask_x16(k => leads[k] < needed[k]))
    for k in 0..lanes {
      leads[k] = if leads[k] < needed[k] { i32.max_value() } else { leads[k] }
    }

    for k in 0..lanes { least_lead = min(least_lead, leads[k]) }
    while found != 0 {
      contenders.push(u8(r * lanes + masks.first_set_bit(found)))
      found = masks.clear_first_set_bit(found)
    }
  }

  // A lead is worth the least distance where the anchor is furthest.
  furthest = squared_reach(corner, centre)
  Survey {
    anchor: u8(anchor),
    margin: lower_bound(furthest + least_lead).saturating_sub(upper_bound(furthest) + 1),
  }
}

// The squared distance from a centre to the furthest syllable that a cell could have.
pub inline fn squared_reach(corner: Syllable, centre: Point) -> i32 {
  middle = middle_of(corner)
  var squared = 0
  for f in 0..feature_count {
    gap = (Int(middle[f]) - centre[f]).abs() + half_width
    squared += gap * gap
  }

  i32(squared)
}

inline fn middle_of(corner: Syllable) -> Point {
  var middle: Point = [0; feature_count]
  for f in 0..feature_count { middle[f] = i16(corner[f]) * steps_per_unit + half_width }
  middle
}

// The lanes after the first `real` get a distance that no cell's middle has from any centre.
inline fn squared_distances(
  point: Point,
  row: [[Coordinate; lanes]; feature_count],
  real: Int,
) -> [SquaredDistance; lanes] {
  var squares: [SquaredDistance; lanes] = [0; lanes]
  for k in 0..lanes {
    squares[k] = squared_gap(row[0][k], point[0])
      + squared_gap(row[1][k], point[1])
      + squared_gap(row[2][k], point[2])
      + squared_gap(row[3][k], point[3])
  }

  end = i32(real)
  for k in 0..lanes {
    squares[k] = if i32(k) < end { squares[k] } else { max_distance * max_distance }
  }

  squares
}
