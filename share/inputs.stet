// What people may type. A form shows the message that follows each `where`.
import unicode

pub type Name = Text
  where not it.is_blank() and it.char_count() <= 120, "Enter a name of up to 120 characters."

pub type Line = Text where it.char_count() <= 200, "Keep this to 200 characters."
pub type Note = Text where it.char_count() <= 2_000, "Keep this to 2,000 characters."
pub type Remark = Note where not looks_blank(it), "Write a few words."

pub type Dollars = Int where 0 <= it <= 1_000_000_000, "Enter whole dollars, up to a billion."
pub type Percent = Decimal(2) where 0 <= it <= 100, "Enter a percentage from 0 to 100."
pub type Months = Int where 1 <= it <= 360, "Enter whole months, from 1 to 360."

// `is_blank` misses some of these. Hangul fillers are among the default ignorable characters.
pub fn looks_blank(text: Str) -> Bool {
  text.chars.all(
    c => c.is_space()
      or unicode.is_default_ignorable(c)
      or unicode.category(c) is :control | :format
      or c == braille_blank
  )
}

const braille_blank: Char = '\u{2800}'

// Says an offer in words, as in "$12,000 advance, 7.5% royalty, 36-month term".
pub fn describe_offer(advance: Dollars?, royalty: Percent?, months: Months?) -> Text {
  var offer = if advance is some(amount) { "{dollars(amount)} advance" } else { "no advance yet" }
  if royalty is some(rate) { offer.add(", {percent(rate)} royalty") }
  if months is some(count) { offer.add(", {count}-month term") }
  offer
}

pub fn dollars(amount: Int) -> Text { "${amount.with_commas()}" }

pub fn percent(rate: Percent) -> Text {
  written = "{rate}"
  "{written.strip_suffix(".00") else written.strip_suffix("0") else written}%"
}

expect describe_offer(12_000, 7.5, 36) == "$12,000 advance, 7.5% royalty, 36-month term"
expect describe_offer(none, none, none) == "no advance yet"
expect percent(10) == "10%" and percent(0.25) == "0.25%"
