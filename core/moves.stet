// The syllables that changed cluster in one thread's share of a round. Late rounds move few, so
// adjusting the totals by these is much cheaper than adding everything up again.

import ./geometry { Syllable }
import ./tally { Tally }

pub type Moves { joined: List<Tally>, left: List<Tally>, pub measured: Size = 0 }

pub fn Moves.new(clusters: Size) -> Moves {
  Moves { joined: List.filled(clusters, Tally.empty()), left: List.filled(clusters, Tally.empty()) }
}

pub inline fn Moves.join(edit self, label: u8, syllable: Syllable) {
  @joined[label] = @joined[label].plus(Tally.of(syllable))
}

pub inline fn Moves.leave(edit self, label: u8, syllable: Syllable) {
  @left[label] = @left[label].plus(Tally.of(syllable))
}

// Taking away before adding means that no total ever counts a syllable twice.
pub fn Moves.apply_to(self, edit totals: [Tally]) {
  for label, edit total in totals { total = total.minus(@left[label]).plus(@joined[label]) }
}
