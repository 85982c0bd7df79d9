// The name of a terminal, a port or a unit. These go in mails, so none can start a line of its own.
pub type Name = Text
  where 1 <= it.size <= 100 and not it.chars.any(c => c.is_unsafe_to_print()),
    "must be 1 to 100 bytes of printable text"
