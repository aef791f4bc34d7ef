import sim
import ../geometry { Syllable, point_of }
import ./grid { Grid }
import ./scoring { Scorers }

// Sixteen different syllables in a line, between two centres that are level at the ninth.
fn line(count: Size) -> Grid {
  syllables: List<Syllable> = List.filled_by(count, i => [u8(i % 16), 0, 0, 0])
  grid.sort(syllables, 1)
}

fn margins_of(sorted: Grid) -> Margins {
  var margins = Margins.empty(), contest = Contest.new()
  scorers = Scorers.of([point_of([0; 4]), point_of([16, 0, 0, 0])])
  for label in 0..2 { contest.enter(scorers.from_corner([0; 4], u8(label))) }
  margins.renew(sorted.patches[0], sorted.offsets, 16 * 64, edit contest)
  margins
}

test "syllables are watched as their margins run out, until that's more than half of them" {
  sorted = line(160)
  var margins = margins_of(sorted)
  for (moved, count) in [(1, 10), (120, 10), (128, 30), (384, 70)] {
    expect margins.watch(sorted.patches[0], sorted.offsets, moved, 0, proof_only([]))
    expect margins.watched_size == count
  }

  expect not margins.watch(sorted.patches[0], sorted.offsets, 512, 0, proof_only([]))
  expect margins.watched_size == 70
}

test "a margin takes one byte" {
  (short, long) = (line(160), line(320))
  small = sim.bytes_allocated(() => { _ = margins_of(short) })
  expect sim.bytes_allocated(() => { _ = margins_of(long) }) - small == 160
}
