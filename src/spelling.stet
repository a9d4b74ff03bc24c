// When two spellings are the same title, author or buyer, and when one is no name at all.
import unicode

// Two names are the same one if this is, whatever their capitals, spacing, dashes, quotation marks
// and letter widths. The catalog's unique index uses it, so a release that changes it won't start
// on a book in which two novels have become one.
pub fn key(name: Str) -> Text {
  letters = unicode.split_where(name, c => is_ignored(c)).join("")

  // Turkish pairs ı with I and i with İ, so all four count as i.
  unicode.name_key(unicode.upper(unicode.nfkc(letters))).replace("i\u{307}", "i")
}

// Which dash or apostrophe a name has depends on the keyboard, and Seo-yun is also written Seoyun.
fn is_ignored(c: Char) -> Bool {
  c.is_space()
    or unicode.is_default_ignorable(c)
    or unicode.category(c) is :dash_punctuation | :initial_punctuation | :final_punctuation
    or other_marks.chars.has(c)
}

// The quotation marks and their look-alikes that aren't in those categories, and the minus sign.
const other_marks =
  "'\"`\u{b4}\u{2bc}\u{201a}\u{201e}\u{2032}\u{2033}\u{ff02}\u{ff07}\u{ff40}\u{2212}"

// `is_blank` misses some of these. Hangul fillers are among the default ignorable characters.
pub fn looks_blank(name: Str) -> Bool {
  name.chars.all(
    c => c.is_space()
      or unicode.is_default_ignorable(c)
      or unicode.category(c) is :control | :format
      or c == braille_blank
  )
}

const braille_blank: Char = '\u{2800}'
