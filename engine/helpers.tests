import ./holders { Holders }

pub fn holders_of(lists: [List<Size>]) -> Holders {
  var holders = Holders.new(lists.size)
  for node, groups in lists {
    for group in groups { holders.add(node, group) }
  }

  holders
}
