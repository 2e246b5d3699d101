test "a chain goes through the longest branch, and doesn't add the branches up" {
  needs: List<List<Size>> = [[], [0], [0], [1, 2], []]
  expect Lineup.forward(needs, [1, 2, 3, 1, 4]).order == [0, 2, 4, 1, 3]
  expect Lineup.forward(needs, [1, 2, 3, 1, 6]).order == [4, 0, 2, 1, 3]
  expect Lineup.backward(needs, [1, 2, 3, 1, 4]).order == [3, 4, 2, 1, 0]
  expect Lineup.backward(needs, [1, 2, 3, 1, 6]).order == [4, 3, 2, 1, 0]
}

test "steps that take no time still come after what they wait for" {
  needs: List<List<Size>> = [[], [0], [0, 1]]
  expect Lineup.forward(needs, [0, 0, 0]).order == [0, 1, 2]
  expect Lineup.backward(needs, [0, 0, 0]).order == [2, 1, 0]
  expect Lineup.backward(needs, [0, 0, 0]).waits_for == [[1, 2], [2], []]
}
