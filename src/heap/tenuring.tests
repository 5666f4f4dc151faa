fn survivors_of(counts: [Size]) -> Survivors {
  var survivors: Survivors = [0; max_age]
  for index, count in counts { survivors[index] = count }
  survivors
}

test "the age is the first whose survivors go over the budget" {
  expect next_promotion_age(survivors_of([]), 0) == max_age
  expect next_promotion_age(survivors_of([101]), 100) == 1
  expect next_promotion_age(survivors_of([50, 50]), 100) == max_age
  expect next_promotion_age(survivors_of([50, 50, 0, 1]), 100) == 4
}
