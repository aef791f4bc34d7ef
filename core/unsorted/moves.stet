// The syllables that changed cluster in one thread's share of a round. Late rounds move few, so
// adjusting the totals by these is much cheaper than adding everything up again.

import ../geometry { Syllable }
import ../model { part_count }
import ../tally { Tally }

pub type Moves { joined: List<Tally>, left: List<Tally>, pub measured: Size = 0 }

// How much one of a cluster's totals has grown.
pub spec fn Moves.net(self, label: Int, p: Int) -> Int {
  if not (0 <= label < @joined.size and label < @left.size) { return 0 }
  @joined[label].part(p) - @left[label].part(p)
}

pub spec fn Moves.is_for(self, clusters: Int) -> Bool {
  @joined.size == clusters and @left.size == clusters
}

pub fn Moves.new(clusters: Size) -> Moves {
  claim result.is_for(clusters)
  claim every label in 0..clusters {
    every p in 0..part_count { result.net(label, p) == 0 }
  }

  Moves { joined: List.filled(clusters, Tally.empty()), left: List.filled(clusters, Tally.empty()) }
}

pub inline fn Moves.join(edit self, label: u8, syllable: Syllable) {
  @joined[label] = @joined[label].plus(Tally.of(syllable))
}

pub inline fn Moves.leave(edit self, label: u8, syllable: Syllable) {
  @left[label] = @left[label].plus(Tally.of(syllable))
}

// Taking away before adding means that no total ever counts a syllable twice.
pub fn Moves.apply_to(self, edit totals: [Tally]) {
  proved require @is_for(totals.size)
  claim every label in 0..totals.size {
    every p in 0..part_count {
      totals[label].part(p) == (old totals)[label].part(p) + @net(label, p)
    }
  }

  for label, edit total in totals { total = total.minus(@left[label]).plus(@joined[label]) }
}
