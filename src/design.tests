test "a wall moves along whole steps, between its minimum and how it was drawn" {
  wall = Wall { drawn: 3175, minimum: 1250 }
  expect wall.thinner(1000, 3175, 1) == 3000 and wall.thinner(1000, 3000, 1) == 2000
  expect wall.thinner(1000, 3175, 9) == 2000 and wall.thinner(1000, 2000, 1) is none
  expect wall.thicker(1000, 2000, 1) == 3000 and wall.thicker(1000, 3000, 1) == 3175
  expect wall.thicker(1000, 3175, 1) is none
  expect wall.steps_to_lose(1000) == 2
}

test "a wall that's drawn below its minimum can't move" {
  wall = Wall { drawn: 2000, minimum: 5000 }
  expect wall.thinner(1000, 2000, 1) is none and wall.thicker(1000, 2000, 1) is none
  expect wall.steps_to_lose(1000) == 0
}
