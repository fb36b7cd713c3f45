test "a chance is rounded to a whole percent, halves up" {
  expect of_avoiding([]).percent() == 100
  expect of_avoiding([8]).percent() == 88      // 87.5
  expect of_avoiding([8, 20]).percent() == 83  // 83.125
  expect of_avoiding([3]).percent() == 67
  expect of_avoiding([8, 6, 7]).percent() == 63  // 62.5
  expect of_avoiding(List.filled(30, 20)).percent() == 21
  expect of_avoiding(List.filled(30, 3)).percent() == 0
}

test "worths tie exactly, however long the chain" {
  chain = List.filled(each(0, 30), 20)
  willing = of_avoiding([8] + chain)
  wary = of_avoiding(chain + [3])

  // 16 * 7/8 and 21 * 2/3 are both 14.
  expect willing.compare_worth(16, wary, 21) == 0
  expect willing.compare_worth(16, wary, 20) == 1
  expect willing.compare_worth(16, wary, 22) == -1
}
