// Builds the large inputs that more than one script uses.

import ordering { Entry, before, item }
import random

// Each item asks to be before five of those that are listed just ahead of it.
pub fn agreeing(size: Size) -> List<Entry> {
  var rng = random.new(1)
  List.filled_by(size, at => item("{at}", List.filled_by(min(at, 5), _ => {
    before("{at - 1 - rng.below(min(at, 50))}", :priority(rng.below(100)))
  })))
}
