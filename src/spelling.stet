// When two spellings are the same title, author or buyer.
import unicode

// Two names are the same one if this is, whatever their capitals, spacing and letter widths. The
// catalog's unique index uses it, so a release that changes it won't start on a book in which two
// novels have become one.
pub fn key(name: Str) -> Text {
  visible = unicode.split_where(name, c => c.is_space() or unicode.is_default_ignorable(c)).join("")

  // Turkish pairs ı with I and i with İ, so all four count as i.
  unicode.name_key(unicode.upper(unicode.nfkc(visible))).replace("i\u{307}", "i")
}
