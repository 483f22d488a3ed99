fn pool_of(links: [(Int, Int)]) -> Pool<Int, ()> {
  var pool = Pool<Int, ()>.new()
  for (id, parent) in links { pool.add(Entry { id, parent, body: () }) }
  pool
}

test "a subtree lists parents before their children" {
  pool = pool_of([(4, 2), (2, 1), (3, 1), (1, 0), (5, 0)])
  expect pool.subtree(1) == [1, 2, 3, 4] and pool.subtree(5) == [5]
}

test "a walk that starts in a cycle ends" {
  pool = pool_of([(1, 3), (2, 1), (3, 2), (4, 2), (5, 5)])
  expect pool.subtree(2) == [2, 3, 4, 1] and pool.subtree(5) == [5]
}

test "removing every entry leaves nothing behind" {
  var pool = pool_of([(1, 0), (2, 1), (3, 1), (4, 4)])
  for id in 1..=4 { expect pool.remove(id)?.id == id }
  expect pool.by_id.is_empty() and pool.by_parent.is_empty()
}
