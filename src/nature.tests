test "every place has something to eat and a way to get about" {
  place = each(Place.all)
  expect Food.all.any(food => grows(food, place))
  expect not place.gaits().is_empty()
}

test "every food grows somewhere" {
  food = each(Food.all)
  expect Place.all.any(place => grows(food, place))
}

expect Place.ice.is_near(:sea) and Place.sea.is_near(:ice) and not Place.sea.is_near(:trees)
expect Place.sky.bears(:light) and not Place.sky.bears(:heavy) and Place.sea.bears(:heavy)
expect Food.leaves.tools(:trees, :light) == [] and Food.leaves.tools(:plains, :light) != []
