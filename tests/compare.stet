// Puts the package's values in the plain version's terms.

import ../core/geometry { Point }
import ../core/search { Repertoire }
import ./plain

pub fn plain_centres(centres: [Point]) -> List<[Int; 4]> {
  centres.map(c => [Int(c[0]), Int(c[1]), Int(c[2]), Int(c[3])])
}

pub fn answer_of(found: Repertoire) -> plain.Answer {
  plain.Answer {
    labels: found.labels,
    centres: plain_centres(found.centres),
    sizes: found.sizes.map(size => Int(size)),
    rounds: found.rounds,
    is_settled: found.is_settled,
  }
}
