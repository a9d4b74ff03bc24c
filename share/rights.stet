// The cells of a novel's grid, and the sums on sets of them. The server and the page both use
// these.

pub table Language    | label: Str            | code: Str {
  english             | "English"             | "EN"
  japanese            | "Japanese"            | "JA"
  simplified_chinese  | "Simplified Chinese"  | "SC"
  traditional_chinese | "Traditional Chinese" | "TC"
  thai                | "Thai"                | "TH"
  vietnamese          | "Vietnamese"          | "VI"
  indonesian          | "Indonesian"          | "ID"
  spanish             | "Spanish"             | "ES"
  portuguese          | "Portuguese"          | "PT"
  french              | "French"              | "FR"
  german              | "German"              | "DE"
  italian             | "Italian"             | "IT"
  polish              | "Polish"              | "PL"
  russian             | "Russian"             | "RU"
  turkish             | "Turkish"             | "TR"
  arabic              | "Arabic"              | "AR"
}

pub table Format | label: Str {
  translation    | "Translation"
  comics         | "Comics"
  audio          | "Audio"
}

// The right to one format in one language, which is one cell of a novel's grid.
pub data Right { language: Language, format: Format }

pub fn Right.label(self) -> Text { "{@language.label} {@format.name}" }

// Every format that's given, in every language that's given.
pub fn block(languages: [Language], formats: [Format]) -> List<Right> {
  languages.flat_map(language => formats.map(format => Right { language, format }))
}

pub const all: List<Right> = block(Language.all, Format.all)

claim every right: Right { all.count(other => other == right) == 1 }

// Gives each right once, in the grid's order, so that two lists of the same rights are equal.
pub fn in_order(rights: [Right]) -> List<Right> {
  claim every right: Right { result.has(right) == rights.has(right) }

  all.filter(right => rights.has(right))
}

pub fn languages_in(rights: [Right]) -> List<Language> {
  Language.all.filter(language => rights.any(right => right.language == language))
}

pub fn formats_in(rights: [Right]) -> List<Format> {
  Format.all.filter(format => rights.any(right => right.format == format))
}

pub fn without(rights: [Right], gone: [Right]) -> List<Right> {
  claim every right: Right {
    result.has(right) == (rights.has(right) and not gone.has(right))
  }

  rights.filter(right => not gone.has(right))
}

pub fn shared(rights: [Right], others: [Right]) -> List<Right> {
  claim every right: Right {
    result.has(right) == (rights.has(right) and others.has(right))
  }

  rights.filter(right => others.has(right))
}

pub fn overlap(rights: [Right], others: [Right]) -> Bool {
  claim result == any right in rights { others.has(right) }

  rights.any(right => others.has(right))
}

// Says it as one would on the phone, as in "comics and audio in Thai; audio in French and German".
pub fn describe(rights: [Right]) -> Text {
  if rights.is_empty() { return "nothing" }

  var languages_by_formats = Map<Text, List<Text>>()
  for language in Language.all {
    formats = Format.all.filter(format => rights.has(Right { language, format }))
    if formats.is_empty() { continue }
    words = spoken_list(formats.map(format => Text(format.name)))
    languages_by_formats.get_or_insert(words, []).push(language.label)
  }

  phrases = languages_by_formats.map((formats, languages) => {
    is_everywhere = languages.size == Language.all.size
    "{formats} in {if is_everywhere { "every language" } else { spoken_list(languages) }}"
  })

  phrases.join("; ")
}

// The languages that `describe` covers without naming them, for a search to find. It names none
// just if they all have the same formats.
pub fn unnamed_languages(rights: [Right]) -> Text {
  if rights.size < Language.all.size { return "" }
  is_everywhere = block(Language.all, formats_in(rights)).all(right => rights.has(right))
  if is_everywhere {
    spoken_list(Language.all.map(language => Text(language.label)))
  } else {
    ""
  }
}

pub fn spoken_list(words: [Text]) -> Text {
  last = words.last() else return ""
  if words.size == 1 { last } else { "{words[..words.size - 1].join(", ")} and {last}" }
}
