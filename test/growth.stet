// Checks that one request that's dropped doesn't make all those that agree slow, and nor do
// requests to be first or last.

import ordering { Entry, Request, after, before, first, item, last }
import random
import ../tests/lists { agreeing }
import ../tests/timing { audited, check, timed }

const request_count = 200_000

fn check_is_quick(shape: Str, entries: [Entry], drop_count: Int = 1) {
  check(audited(shape, entries).dropped.size == drop_count, "{drop_count} dropped in {shape}")
}

// The requests all agree, except that the first item asks, more weakly, to be before the last.
fn one_stray(size: Size) -> List<Entry> {
  var entries = agreeing(size)
  entries[0].requests.push(before("{size - 1}", :priority(-1)))
  entries
}

// Whether the items that belong first make the strongest requests, or the weakest.
type Turns = forward | backward | shuffled

// The items belong in the order of their names. Each asks to be before the next, and before others
// that are up to `span` further on. The last asks to be before the first. If `is_firm`, that's
// dropped ahead of all the other optional requests' turns, and otherwise after them.
fn web_of(size: Size, span: Size, turns: Turns, is_firm: Bool) -> List<Entry> {
  var rng = random.new(2)
  var entries = List.filled_by(size - 1, at => {
    item("{at}", List.filled_by(request_count / size, number => {
      priority = match turns {
        :forward => size - at
        :backward => at
        :shuffled => rng.below(size)
      }

      if number == 0 {
        return before("{at + 1}", if is_firm { :firm } else { :priority(priority) })
      }

      before("{at + 1 + rng.below(min(span, size - 1 - at))}", :priority(priority))
    }))
  })

  entries.push(item("{size - 1}", [before("0", :priority(if is_firm { size + 1 } else { -1 }))]))
  if turns is :backward { entries.reverse() }
  entries
}

// Two chains, and each item of the first asks in turn to be before all of the second. That would
// search the second every time, if its level went up too readily.
fn comb(length: Size) -> List<Entry> {
  List.filled_by(2 * length, at => {
    var requests = List<Request>()
    if (at + 1) % length > 0 { requests.push(before("{at + 1}", :firm)) }
    if at < length { requests.push(before("{length}", :priority(0))) }
    if at == 2 * length - 1 { requests.push(before("0", :priority(-1))) }
    item("{at}", requests)
  })
}

// From one long chain, through narrow and wide webs, to three items that repeat themselves.
const sizes_and_spans: List<(Size, Size)> = [
  (request_count, 1),
  (40_000, 3),
  (40_000, 40_000),
  (600, 600),
  (3, 1),
]

// Ten of the entries, spread through the list, ask by turns to be first and last.
fn with_ten_ends(entries: [Entry], priority: Int) -> List<Entry> {
  var asking = copy entries
  for number in 0..10 {
    request = if number % 2 == 0 { first(:priority(priority)) } else { last(:priority(priority)) }
    asking[(2 * number + 1) * entries.size / 20].requests.push(request)
  }

  asking
}

fn check_ends_are_quick() {
  size = 100_000
  check_is_quick("300 firsts", List.filled_by(300, at => item("{at}", [first(:priority(at))])), 299)
  check_is_quick("ten ends", with_ten_ends(List.filled_by(size, at => item("{at}")), 0), 8)

  row = List.filled_by(size, at => item("{at}", [after("{at - 1}", :firm).if_present()]))
  check_is_quick("ten ends in a firm row", with_ten_ends(row, 0), 10)

  // Each asks to pass those that won first and last. The audit would be slow on so many drops.
  rivals = List.filled_by(size, at => {
    item("{at}", [before("{size / 20}", :priority(0)), after("{3 * size / 20}", :priority(0))])
  })

  dropped = timed("ten ends that every item defies", with_ten_ends(rivals, 1)).dropped
  check(dropped.size == 2 * size + 8, "every rival to be dropped")
}

fn main() {
  check_ends_are_quick()
  check_is_quick("one stray request", one_stray(request_count / 5))
  check_is_quick("a comb", comb(request_count / 3))
  for (size, span) in sizes_and_spans {
    for turns in Turns.all {
      for is_firm in [false, true] {
        shape = "{size} items, span {span}, {turns.name}, firm {is_firm}"
        check_is_quick(shape, web_of(size, span, turns, is_firm))
      }
    }
  }
}
