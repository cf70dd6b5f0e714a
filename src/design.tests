test "a wall moves along whole steps, between its minimum and how it was drawn" {
  wall = Wall { drawn: 3175, minimum: 1250 }
  expect wall.thinner(1000, 3175, 1) == 3000 and wall.thinner(1000, 3000, 1) == 2000
  expect wall.thinner(1000, 3175, 9) == 2000 and wall.thinner(1000, 2000, 1) is none
  expect wall.thicker(1000, 2000, 1) == 3000 and wall.thicker(1000, 3000, 1) == 3175
  expect wall.thicker(1000, 3175, 1) is none
  expect wall.steps_to_lose(1000) == 2
}

test "a wall that's drawn below its minimum can't move" {
  wall = Wall { drawn: 2000, minimum: 5000 }
  expect wall.thinner(1000, 2000, 1) is none and wall.thicker(1000, 2000, 1) is none
  expect wall.steps_to_lose(1000) == 0
}

test "walls that give one name are a group, and each other wall is a group by itself" {
  groups = Groups(["web", none, "Web", "web", none])
  expect groups.all.map(group => group.walls) == [[0, 3], [1], [2], [4]]
  expect groups.of_wall == [0, 1, 2, 0, 3]
  expect groups.unequal([2000, 3000, 4000, 2000, 5000]).is_empty()
  expect groups.unequal([2000, 3000, 4000, 2001, 5000]) == [0]
}
