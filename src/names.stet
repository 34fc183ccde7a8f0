// The name of a hole, a batch or a control material. It has only one spelling, so that "kh-1" and
// "KH-1" can't be two logs of the same rock, and it can go in a path or on a bag as it is.
pub type Name = Text
  where 1 <= it.size <= 40 and it.bytes.all(byte => byte is 'A'..='Z' | '0'..='9' | '-'),
    "must be 1 to 40 capital letters, digits or hyphens"

expect Name.of("KH-2027-01") is not none
expect Name.of(each("", "kh-1", "KH 1", "KH/1", "É", "A".repeat(41))) is none
