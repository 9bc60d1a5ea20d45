import ./helpers { all_ids, hold }

test "a request can have every slot that isn't held outside its own ancestors" {
  var tree = Tree.new(8)
  sweep = hold(edit tree, none, 3)
  ensemble = hold(edit tree, sweep, 1)
  sibling = hold(edit tree, sweep, 1)
  _ = hold(edit tree, sibling, 2)
  other = hold(edit tree, none, 2)

  everyone = Holdings.of(tree, all_ids(tree))
  expect everyone.room([ensemble, sweep]) == 4
  expect everyone.room([other]) == 5
  expect everyone.room([]) == 3
  expect (everyone.left_for(sweep), everyone.left_for(other)) == (6, 5)
  expect Holdings.of(tree, Set.of([sweep, ensemble])).room([ensemble, sweep]) == 8
}
