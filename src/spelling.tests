import ../share/inputs { looks_blank }

// Unicode's White_Space characters, written out so that the test doesn't share the code's list.
const spaces = "\t\n\u{b}\u{c}\r \u{85}\u{a0}\u{1680}\u{2000}\u{2001}\u{2002}\u{2003}\u{2004}"
  + "\u{2005}\u{2006}\u{2007}\u{2008}\u{2009}\u{200a}\u{2028}\u{2029}\u{202f}\u{205f}\u{3000}"

// These come along with pasted text. The last three are Hangul fillers, which look like spaces.
const invisibles = "\u{ad}\u{200b}\u{200c}\u{200d}\u{200e}\u{2060}\u{feff}\u{115f}\u{3164}\u{ffa0}"

test "no space or invisible character makes another name, wherever it's put" (
  before: Text,
  after: Text,
) {
  for gap in (spaces + invisibles).chars {
    expect key("{before}{gap}{after}") == key("{before}{after}")
    expect key("{gap}아홉{gap}번째 탑{gap}") == key("아홉 번째 탑")
  }
}

// Keyboards and word processors swap these for one another, and a Korean name is romanized with a
// hyphen, a space or neither.
const dashes = "-\u{2010}\u{2011}\u{2012}\u{2013}\u{2014}\u{2015}\u{2212}\u{fe58}\u{fe63}\u{ff0d}"

const quotes = "'\"`\u{ab}\u{b4}\u{bb}\u{2bc}\u{2018}\u{2019}\u{201a}\u{201c}\u{201d}\u{201e}"
  + "\u{2032}\u{2033}\u{ff02}\u{ff07}\u{ff40}"

test "no dash, apostrophe or quotation mark makes another name, wherever it's put" (
  before: Text,
  after: Text,
) {
  for mark in (dashes + quotes).chars {
    expect key("{before}{mark}{after}") == key("{before}{after}")
  }
}

// The characters that have any of these Unicode properties.
fn having(properties: [Str]) -> List<Char> {
  var found = List<Char>()
  for property in properties {
    ranges = unicode.property_ranges(property) else panic("Unicode has no {property}")
    for range in ranges.chunks(2) {
      for code in range[0]..=range[1] {
        if Char.of(u32(code)) is some(c) { found.push(c) }
      }
    }
  }

  found
}

// Unicode classes these as symbols, but they're put around titles too.
const enclosing_symbols = "<>＜＞﹤﹥≪≫⌜⌝⌞⌟⎛⎞⎡⎦⎧⎭⎰⎱⎴⎵⏜⏝⏞⏟⏠⏡❛❜\u{275d}\u{275e}❟❠🙶🙷🙸"

test "no quotation mark, bracket, control or format character in Unicode makes another name" (
  before: Text,
  after: Text,
) {
  marks = having(["Quotation_Mark", "Ps", "Pe", "Pi", "Pf", "Cc", "Cf"])
  for mark in marks + enclosing_symbols.chars.list() {
    expect key("{mark}{before}{mark}{after}{mark}") == key("{before}{after}")
  }
}

// ㈜, which begins many Korean companies' names, is also typed as (주).
test "a character that stands for others makes the same name as they do" {
  for c in having(["L", "N", "P", "So", "Sm"]) {
    spelled_out = unicode.nfkc("{c}")
    if spelled_out != "{c}" { expect key("a{c}") == key("a{spelled_out}") }
  }
}

test "every accent, digit and other mark of punctuation makes another name" {
  for c in having(["M", "N", "Po", "Pc", "Sc"]) {
    if quotes.chars.has(c) or unicode.is_default_ignorable(c) { continue }
    if c is '\u{2034}' | '\u{2057}' { continue }  // These stand for several primes.
    expect key("a{c}") != key("a")
  }
}

test "no letter's capital makes another name" {
  for code in 0..0x20000 {
    letter = Char.of(u32(code)) else continue
    (upper, lower) = (unicode.upper_char(letter), unicode.lower_char(letter))
    if upper == letter and lower == letter { continue }
    expect key("a{upper}") == key("a{letter}") and key("a{lower}") == key("a{letter}")
  }
}

test "a name is the same on any keyboard" {
  expect key("Ｔｈｅ\u{3000}９ｔｈ") == key("The 9th")
  expect key("IŞIK İthaki") == key("Işık ithaki") and key("STRASSE") == key("Straße")
  expect key("E\u{301}ditions") == key("Éditions") and key("\u{1110}\u{1161}\u{11b8}") == key("탑")
}

test "other letters and digits, accents and other punctuation do make another name" {
  names = ["Tower", "Towers", "Tower 2", "Tower 3", "Tówer", "Tower!", "탑", "답", "塔", "หอ", "ห่อ"]
  expect Set.of(names.map(name => key(name))).size == names.size
}

const unseen =
  spaces + invisibles + "\u{1160}\u{2800}\u{0}\u{7f}\u{34f}\u{202e}\u{fe0f}\u{fff9}\u{e0020}"

test "any mix of spaces and invisible characters looks blank, until something visible is added" (
  picks: List<u8>,
) {
  choices = unseen.chars.list()
  blank = picks.map(pick => "{choices[Int(pick) % choices.size]}").join("")
  for c in choices { expect looks_blank("{blank}{c}") }
  for c in "탑8?-'\u{2801}\u{3131}".chars { expect not looks_blank("{blank}{c}{blank}") }
}
