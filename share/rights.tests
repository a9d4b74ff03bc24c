expect all.size == 48

test "putting rights in order keeps each of them, once" (rights: List<Right>) {
  ordered = in_order(rights)
  expect Set.of(ordered) == Set.of(rights) and ordered.size == Set.of(rights).size
  expect in_order(rights.reversed()) == ordered
}

test "taking a cell out of a block leaves the rest of its row and its column" {
  asked = block([:english, :thai], [:comics, :audio])
  expect without(asked, block([:thai, :french], [:audio])).map(right => right.label())
    == ["English comics", "English audio", "Thai comics"]
}

test "languages that have the same formats are described together" {
  expect describe([]) == "nothing"
  expect describe(block([:thai], [:audio])) == "audio in Thai"
  expect describe(block(Language.all, [:comics])) == "comics in every language"
  expect describe(block([:german, :english], Format.all) + block([:thai], [:comics]))
    == "translation, comics and audio in English and German; comics in Thai"
}
