// Songs and centres in which only the first feature isn't 0.

import birdsong { Known, Options, Repertoire, Syllable, cluster }

pub fn song_of(units: [u8]) -> List<Syllable> { units.map(unit => [unit, 0, 0, 0]) }
pub fn held(steps: birdsong.Coordinate) -> Known { Known.held([steps, 0, 0, 0]) }
pub fn free(steps: birdsong.Coordinate) -> Known { Known.free([steps, 0, 0, 0]) }

pub fn with_scatter(song: [Syllable], options: Options) -> Repertoire {
  cluster(song, Options { ..options, with_scatter: true })
}

pub fn expect_centres(found: Repertoire, steps: [birdsong.Coordinate]) {
  expect found.centres == steps.map(each => free(each).centre)
}
