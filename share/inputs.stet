// What people may type. A form shows the message that follows each `where`.

pub type Name = Text
  where not it.is_blank() and it.char_count() <= 120, "Enter a name of up to 120 characters."

pub type Line = Text where it.char_count() <= 200, "Keep this to 200 characters."
pub type Note = Text where it.char_count() <= 2_000, "Keep this to 2,000 characters."

pub type Dollars = Int where 0 <= it <= 1_000_000_000, "Enter whole dollars, up to a billion."
pub type Percent = Decimal(2) where 0 <= it <= 100, "Enter a percentage from 0 to 100."
