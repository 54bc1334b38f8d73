// The one rule for a phone number, which decides both what's saved and what's a link.

// Ignoring spaces, hyphens and parentheses, a number is 0 or +63, and then 9 or 10 digits that
// don't begin with 0. This returns it without those, or none if it's anything else.
pub fn dialed(written: Str) -> Text? {
  number = written.bytes.filter(c => c is not ' ' | '-' | '(' | ')')
  rest = try (number.strip_prefix("0") else number.strip_prefix("+63"))
  if rest.size is not 9 | 10 or rest[0] == '0' or not rest.all(c => c.is_digit()) { return none }
  number.utf8_lossy()
}
