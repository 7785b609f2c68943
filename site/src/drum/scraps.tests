import ./patches { net }

expect knots_to_keep(0, net([])) == []
expect knots_to_keep(6, net([(1, 2), (3, 4), (4, 5)])) == []

test "a piece of four is kept and renumbered, though a scrap's knots come between its own" {
  threads = net([(0, 2), (1, 3), (2, 4), (5, 6), (3, 6)])
  kept = knots_to_keep(7, threads)
  expect kept == [1, 3, 5, 6]
  expect threads_among(kept, 7, threads) == net([(0, 1), (2, 3), (1, 3)])
}
