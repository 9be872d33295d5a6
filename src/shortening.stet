// Takes the domain off a name, for --short.

pub spec fn is_address(name: [u8]) -> Bool {
  every byte in name { byte.is_digit() or byte == '.' }
}

pub spec fn short_of(name: [u8]) -> [u8] {
  // Something is left of the name, and it's spelled and padded as it was.
  claim name.starts_with(result) and result.is_empty() == name.is_empty()

  if is_address(name) or name.starts_with(".") { name } else { name[..name.find_or_end('.')] }
}

// Returns what comes before the first dot. An address stays whole, and so does a name that starts
// with a dot.
pub fn shorten(name: Str) -> Str {
  claim result.bytes == short_of(name)

  if name.starts_with(".") or name.bytes.all(byte => byte is '0'..='9' | '.') { return name }
  name.cut('.').0
}
