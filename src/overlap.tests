const covers: List<List<Text>> = [["a"], ["c"], ["b"], ["a", "b"], []]

fn groups_of(members: [Int], losses: [Cents]) -> List<List<Int>> {
  groups(members, covers.map(names => names[..]), ["a", "b", "c"], losses)
}

test "policies overlap through each other" {
  expect groups_of([0, 1, 2, 3, 4], [1, 1, 1]) == [[0, 2, 3], [1], [4]]
}

test "a category with no loss joins no policies" {
  expect groups_of([0, 2, 3], [1, 0, 1]) == [[0, 3], [2]]
}

test "a policy that isn't a member joins no others" {
  expect groups_of([0, 2], [1, 1, 1]) == [[0], [2]]
}

test "the members keep the order in which they're given" {
  expect groups_of([1, 3, 2, 0], [1, 1, 1]) == [[1], [3, 2, 0]]
}
