test "a junction goes to the back for another turn, unless it's still waiting for one" {
  var turns = Turns.for_all(4), taken = List<Junction>()
  expect turns.next() == 0 and turns.next() == 1
  turns.add_all([1, 2, 0, 1])
  while turns.next() is some(junction) { taken.push(junction) }
  expect taken == [2, 3, 1, 0]
}
