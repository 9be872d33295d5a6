// Takes the domain off a name, for --short.

// Returns what comes before the first dot. An address stays whole, and so does a name that starts
// with a dot.
pub fn shorten(name: Str) -> Str {
  if name.starts_with(".") or name.bytes.all(byte => byte is '0'..='9' | '.') { return name }
  name.cut('.').0
}
