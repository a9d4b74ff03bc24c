// When two spellings are the same title, author or buyer.
import unicode

// Two names are the same one if this is, whatever their capitals, spacing, dashes, quotation marks,
// brackets and letter widths. The catalog's unique index uses it, so a release that changes it
// won't start on a book in which two novels have become one.
pub fn key(name: Str) -> Text {
  // Marks are dropped twice, since NFKC turns ´ into an accent, and ㈜ into (주).
  letters = without_marks(unicode.nfkc(without_marks(name)))

  // Turkish pairs ı with I and i with İ, so all four count as i.
  unicode.name_key(unicode.upper(letters)).replace("i\u{307}", "i")
}

fn without_marks(name: Str) -> Text { unicode.split_where(name, c => is_ignored(c)).join("") }

// Which dash or apostrophe a name has depends on the keyboard, and Seo-yun is also written Seoyun.
// Korean puts a book's title in brackets, as in 『유리탑』.
fn is_ignored(c: Char) -> Bool {
  match unicode.category(c) {
    :control | :format | :dash_punctuation => true
    :initial_punctuation | :final_punctuation | :open_punctuation | :close_punctuation => true
    else => c.is_space()
      or unicode.is_default_ignorable(c)
      or is_other_quotation_mark(c)
      or is_other_bracket(c)
      or c == minus_sign
  }
}

// This and the next have the marks and their look-alikes that aren't in those categories.
fn is_other_quotation_mark(c: Char) -> Bool {
  c is '\'' | '"' | '`' | '\u{b4}' | '\u{2bc}' | '\u{2032}' | '\u{2033}'
    or c is '\u{ff02}' | '\u{ff07}' | '\u{ff40}' | '❛'..='❠' | '🙶'..='🙸'
}

fn is_other_bracket(c: Char) -> Bool {
  c is '<' | '>' | '＜' | '＞' | '﹤' | '﹥' | '≪' | '≫'
    or c is '⌜'..='⌟' | '⎛'..='⎭' | '⎰' | '⎱' | '⎴'..='⎶' | '⏜'..='⏡'
}

const minus_sign: Char = '\u{2212}'
