import ./lab { two_groups }

test "in every order: a search during a merger finds the old group or the new one, whole" {
  (capacities, layout) = each(
    ([9, 9, 9], " | a+b+c+d+e | "),
    ([5, 4, 9], "a+b+c+d+e |  | "),
    ([4, 4, 5], " |  | a+b+c+d+e"),
  )

  var lab = two_groups(capacities.map(capacity => Size(capacity)))
  lab.correct("c x y")
  lab.search("b")
  expect lab.every_outcome() == ["{layout}; found a+b", "{layout}; found a+b+c+d+e"]
}
