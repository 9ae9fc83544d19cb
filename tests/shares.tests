import steady { Pull }
import ./samples { Row, for_each_level, shops, tree_of }

test "a result has a share for itself and for each ancestor" {
  estimates = shops().estimate([:fixed(24.0), :fixed(6.0)])
  shares = (try estimates.get(["North", "Whitby"])).shares()
  expect shares.map(share => share.source.name()) == ["Whitby", "North", ""]
  expect shares.map(share => share.fraction) == [0.25, 0.375, 0.375]
  expect estimates.root().shares().map(share => share.fraction) == [1]
}

test "a node with no data has no share" {
  estimates = shops().estimate([:fixed(24.0), :fixed(each(0.0, 6.0))])
  expect (try estimates.get(["South", "Rye"])).shares().map(it => it.fraction) == [0, 0.5, 0.5]
  expect (try estimates.get(["West", "Bath"])).shares().map(it => it.fraction) == [0, 0, 1]
}

test "the shares sum to one, and make up the estimate" (rows: List<Row>, pulls: [Pull; 3]) {
  tree = tree_of(rows)
  estimates = tree.estimate(for_each_level(pulls, tree.depth()))
  for node in estimates.all() {
    shares = node.shares()
    expect shares.size == node.level() + 1
    expect shares.sum(share => share.fraction) == 1 and shares.all(share => share.fraction >= 0)

    var rebuilt = 0.0
    for share in shares {
      if share.source.observed() is some(observed) {
        rebuilt += F64(share.fraction) * observed
      } else {
        expect share.fraction == 0
      }
    }

    expect rebuilt.is_near(node.value(), 1e-15 * F64(shares.size))
  }
}
