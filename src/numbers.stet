// The numbers that are called. They're compared as they're written, so 0044 isn't +44.

fn is_number(text: Str) -> Bool {
  digits = text.trim_prefix("+")
  1 <= digits.size <= 20 and digits.bytes.all(c => c.is_digit())
}

pub type CalledNumber = Text
  where is_number(it), "must be 1 to 20 digits, with or without a + before them"

pub type Prefix = Text
  where it == "+" or is_number(it), "must be a +, or 1 to 20 digits with or without one before them"
