pub fn net(pairs: [(Size, Size)]) -> List<Thread> { pairs.map(((from, to)) => Thread { from, to }) }

expect find_split(1, net([])) is none
expect find_split(4, net([(0, 2), (1, 3)])) == [true, false, true, false]

test "a chain is one patch even if its threads are listed from the far end" {
  expect find_split(5, net([(1, 2), (2, 3), (3, 4), (0, 4)])) is none
}
