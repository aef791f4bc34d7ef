import random
import ../geometry { squared_distance }
import ../helpers { corners }

fn expect_nearest(syllables: [Syllable], centres: [Point]) {
  var labels = List.filled(syllables.size, u8(99))
  label_all(syllables, centres, edit labels)
  expect labels == syllables.map(syllable => nearest(point_of(syllable), centres))
}

test "whole tiles and the last few are all labelled" {
  var rng = random.new(1)
  syllables: List<Syllable> = List.filled_by(400, _ => u32.wrap(rng.next()).le_bytes())
  centres = syllables.last_items(each(1, 7, few_clusters, few_clusters + 1, max_clusters))
  expect_nearest(syllables[..each(0, 1, 63, 64, 65, 130)], centres.map(point_of))
}

test "the corners are scored without overflow, and their ties go to the lowest label" {
  tile = List.filled_by(tile_size, at => corners[at % corners.size])
  expect_nearest(tile, [point_of(corners[each(0..16)]), point_of(corners[each(0..16)])])
}

test "a centre that's nearer by the least amount wins" {
  syllables = List<Syllable>.filled(tile_size, [0; 4])
  expect_nearest(syllables, [[8193, 0, 0, 0], [8192, 128, 0, 0], [128, 8192, 0, 0]])
}

test "scores are in the order of distances, and within a byte of twice their squares" (
  syllable: Syllable,
  a: Point,
  b: Point,
) {
  scorers = Scorers.of([a, b])
  lead = Int(scorers.from_corner(syllable, 1).base) - scorers.from_corner(syllable, 0).base
  exact = Int(squared_distance(point_of(syllable), b)) - squared_distance(point_of(syllable), a)
  expect lead != 0 and (lead > 0) == (exact >= 0)
  expect (lead - 2 * exact).abs() <= 255
}
