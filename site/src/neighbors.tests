import ./words { listed, spell }

test "SAND has nine neighbors" {
  found = neighbors_of(listed("SAND")).map(spell)
  expect found.join(" ") == "BAND HAND LAND WAND SEND SAID SANE SANG SANK"
}
