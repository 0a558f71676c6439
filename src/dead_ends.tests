fn needing(take ways: List<List<Int>>) -> Unmet { Unmet { ways } }

test "only the far ends are blamed, however many goals need them" {
  expect dead_ends([needing([[1, 2]]), needing([[3]]), needing([[3], [4]]), Unmet {}, Unmet {}])
    == [3, 4]
}

test "a cycle is blamed only if there's no way into it" {
  expect dead_ends([needing([[1]]), needing([[2]]), needing([[1]])]) == [1, 2]
  expect dead_ends([needing([[1]]), needing([[2]]), needing([[1], [3]]), Unmet {}]) == [3]
}

test "a goal that some cases meet is blamed, along with its other ways" {
  expect dead_ends([Unmet { ways: [[1]], is_partly_met: true }, Unmet {}]) == [0, 1]
}

test "nothing is blamed for what a limit caused" {
  expect dead_ends([needing([[1, 2]]), needing([[], [3]]), Unmet {}, Unmet {}]) == [2]
  expect dead_ends([needing([[1, 2]]), Unmet {}, Unmet { is_explored: false }]) == [1]
}
