expect all.size == 48

test "putting rights in order keeps each of them, once" (rights: List<Right>) {
  ordered = in_order(rights)
  expect Set.of(ordered) == Set.of(rights) and ordered.size == Set.of(rights).size
  expect in_order(rights.reversed()) == ordered
}

test "taking a cell out of a block leaves the rest of its row and its column" {
  asked = block([:english, :thai], [:comics, :audio])
  expect without(asked, block([:thai, :french], [:audio])).map(right => right.label())
    == ["English comics", "English audio", "Thai comics"]
}

test "languages that have the same formats are described together" {
  expect describe([]) == "nothing"
  expect describe(block([:thai], [:audio])) == "audio in Thai"
  expect describe(block(Language.all, [:comics])) == "comics in every language"
  expect describe(block([:german, :english], Format.all) + block([:thai], [:comics]))
    == "translation, comics and audio in English and German; comics in Thai"
}

test "every language is spelled out for a search just when a description names none" (
  formats: List<Format>,
  extra: Right?,
  missing: Right?,
) {
  rights = all.filter(it => (formats.has(it.format) or it == extra) and it != missing)
  spelled_out = unnamed_languages(rights)
  if describe(rights).contains("every language") {
    expect Language.all.all(language => spelled_out.contains(language.label))
  } else {
    expect spelled_out.is_empty()
  }
}
