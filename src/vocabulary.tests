test "whatever the game prints can be said back to it" {
  for known in Place.all { expect place(known.title.trim_prefix("the ")) == known }
  for known in Food.all { expect food(known.name) == known }
  for known in Part.all {
    expect part(known.many) == known and part(known.one.trim_prefix("a ")) == known
  }
}
