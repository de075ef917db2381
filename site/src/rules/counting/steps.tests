import ../fixtures { club, ids }

test "a trail's steps end at the first link that has too few readers" {
  links =
    Links(club("a", 4, [1, 2]) + club("b", 3, [2, 3]) + club("c", 2, [3, 4]) + club("d", 5, [4, 5]))
  expect steps_along(links, ids([1, 2, 3, 4, 5])).map(step => step.link.readers) == [4, 3]
  expect steps_along(links, ids([1])).is_empty() and steps_along(links, []).is_empty()
}
