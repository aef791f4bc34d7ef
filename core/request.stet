// What a caller asks for.

import ./geometry { Point, max_clusters }

pub type ClusterCount = Int where 1 <= it <= max_clusters
pub type ThreadCount = Int where it >= 1
pub type TryCount = Int where 1 <= it <= 100

// A centre to start from, such as one that an earlier run returned. A held one never moves, and a
// free one moves like any other.
pub data Known { centre: Point, is_held: Bool }

pub fn Known.held(centre: Point) -> Known { Known { centre, is_held: true } }
pub fn Known.free(centre: Point) -> Known { Known { centre, is_held: false } }

pub data Options {
  clusters: ClusterCount = 12,  // The total, including the known ones.
  seed: Int = 0,
  max_rounds: Size = 50,         // Limits the answer. Several tries are compared once settled.
  threads: ThreadCount? = none,  // The most to work at once. By default it's one for each core.
  known: List<Known> = [],       // These take the first labels, in this order.
  with_scatter: Bool = false,    // Whether to return how well each centre fits.
  tries: TryCount = 1,           // How many seeds to try, from `seed` up. The best fit wins.
}
