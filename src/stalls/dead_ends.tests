fn needing(take ways: List<List<Int>>) -> Unmet { Unmet { ways } }

test "only the far ends are blamed, however many goals need them" {
  expect dead_ends([needing([[1, 2]]), needing([[3]]), needing([[3], [4]]), Unmet {}, Unmet {}])
    == [3, 4]
}

test "a cycle is blamed only if there's no way into it" {
  expect dead_ends([needing([[1]]), needing([[2]]), needing([[1]])]) == [1, 2]
  expect dead_ends([needing([[1]]), needing([[2]]), needing([[1], [3]]), Unmet {}]) == [3]
}

test "a goal that some cases meet is blamed, along with its other ways" {
  expect dead_ends([Unmet { ways: [[1]], is_partly_met: true }, Unmet {}]) == [0, 1]
}

test "nothing is blamed for what a limit caused" {
  expect dead_ends([needing([[1, 2]]), needing([[], [3]]), Unmet {}, Unmet {}]) == [2]
  expect dead_ends([needing([[1, 2]]), Unmet {}, Unmet { is_explored: false }]) == [1]
}

// No steps are charged for this, so max_steps wouldn't end it.
test "a long line of goals is followed quickly, whichever way they're numbered" {
  count = 100_000
  (end, step) = each((1, -1), (count, 1))
  root = needing(List.filled_by(count, at => List.filled(1, at + 1)))
  line =
    List.filled_by(count, at => if at + 1 == end { Unmet {} } else { needing([[at + 1 + step]]) })
  expect dead_ends(List.filled(1, root) + line) == [end]
}
