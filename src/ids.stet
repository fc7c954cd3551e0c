// The names that callers choose for users, plans, accounts and call records.

const id_bytes = ascii_set_where(c => c.is_letter() or c.is_digit() or "-_.:@+".has(c))

// An id has to fit in one segment of a path, which rules out "." and "..".
fn is_id(text: Str) -> Bool {
  1 <= text.size <= 128 and text.bytes.all(c => id_bytes.has(c)) and not text.starts_with(".")
}

pub type Id = Text
  where is_id(it), "must be 1 to 128 letters, digits or -_.:@+, and not start with a dot"
