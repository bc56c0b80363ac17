import ./wording { words }

expect words("  \"All BIRDS can't fly, alas!\"")
  == ["all", "birds", "can", "not", "fly", "and", "alas"]

expect words("'Émus'\tdon’t") == ["émus", "do", "not"]
expect words("?!") == []

test "a word never holds a character that could upset a terminal" (line: Text) {
  expect words(line)
    .all(word => word != "" and not word.char_list().any(c => c.is_unsafe_to_print()))
}

test "whatever the game prints can be said back to it" {
  for known in Place.all { expect place(known.title.trim_prefix("the ")) == known }
  for known in Food.all { expect food(known.name) == known }
  for known in Part.all {
    expect part(known.many) == known and part(known.one.trim_prefix("a ")) == known
  }
}
