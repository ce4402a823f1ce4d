// Which items an arrangement has, and how its positions relate to an order of nodes.

import ../../ordering { Entry }
import ../roster { Roster }
import ./listings { is_main }

// These are the positions of the items' main listings, once each.
pub spec fn lists_each_item_once(entries: [Entry], indexes: [Size]) -> Bool {
  (every index in indexes { is_main(entries, index) and entries[index].kind is :item })
    and (every index, entry in entries {
      if is_main(entries, index) and entry.kind is :item {
        any listed in indexes { listed == index }
      }
    })
    and every j in 0..indexes.size {
      every i in 0..j { indexes[i] != indexes[j] }
    }
}

pub spec fn items_in(entries: [Entry], roster: Roster, order: [Size]) -> [Size] {
  order.filter(node => is_item(entries, roster, node))
}

pub spec fn is_item(entries: [Entry], roster: Roster, node: Size) -> Bool {
  roster.mains.get(node) is some(main) and main < entries.size and entries[main].kind is :item
}

// The nodes of the listings at these positions.
pub spec fn nodes_at(roster: Roster, indexes: [Size]) -> [Size] {
  indexes.map(index => roster.nodes.get(index) else 0)
}
