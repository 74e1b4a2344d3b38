// Checks the text of an SVG path against the grammar in SVG 1.1, section 8.3.9. A browser draws a
// malformed path as far as its first mistake, and a page test doesn't hear of it.

// How many numbers a command takes. It may be followed by several such sets.
table arity(command: u8) -> Int? {
  'z'               => some(0)
  'h' or 'v'        => some(1)
  'm' or 'l' or 't' => some(2)
  's' or 'q'        => some(4)
  'c'               => some(6)
  'a'               => some(7)
  else              => none
}

const digits = ascii_set("0123456789")
pub const blanks = ascii_set(" \t\r\n")

pub fn is_well_formed(path: Str) -> Bool {
  text = path.trim().lower_ascii()
  if not text.starts_with("m") { return false }
  var at = 0
  while at < text.size { at = after_command(text, at) else return false }
  true
}

// Where the next command starts, or none if this one has a mistake.
fn after_command(text: [u8], from: Int) -> Int? {
  wanted = try arity(text[from])
  var at = text.skip(from + 1, blanks)
  if wanted == 0 { return at }

  var found = 0
  loop {
    is_flag = text[from] == 'a' and found % wanted is 3 | 4
    at = text.skip(try if is_flag { after_flag(text, at) } else { after_number(text, at) }, blanks)
    found += 1
    if found % wanted == 0 and (at == text.size or arity(text[at]) is not none) { return at }
    if text.get(at) == ',' { at = text.skip(at + 1, blanks) }
  }
}

// An arc's flags are one character each, and need nothing between them.
fn after_flag(text: [u8], from: Int) -> Int? {
  if text.get(from) is some('0' | '1') { from + 1 } else { none }
}

pub fn after_number(text: [u8], from: Int) -> Int? {
  start = after_sign(text, from)
  point = text.skip(start, digits)
  end = try if text.get(point) == '.' {
    after_digits(text, point + 1)
  } else {
    after_digits(text, start)
  }

  if text.get(end) == 'e' { after_digits(text, after_sign(text, end + 1)) } else { end }
}

fn after_sign(text: [u8], from: Int) -> Int {
  if text.get(from) is some('+' | '-') { from + 1 } else { from }
}

fn after_digits(text: [u8], from: Int) -> Int? {
  end = text.skip(from, digits)
  if end > from { end } else { none }
}

test is_well_formed {
  "M0 0"                         => true
  " m1,2 3 , 4 h-5V+6z M1 1Z "   => true
  "M.5.5-1e2 1.5E-1"             => true
  "M0 0q1 2 3 4t5 6 7 8s1 2 3 4" => true
  "M0 0a6 7 0 1 0 .1 0z"         => true
  "M0 0a6 7 0 10.1 0z"           => true
  ""                             => false
  "L0 0"                         => false
  "M0"                           => false
  "M0 0 1"                       => false
  "M0 0h"                        => false
  "M0 0z1"                       => false
  "M0 0x1 1"                     => false
  "M0 0l1 1,"                    => false
  "M0 0l1,,1"                    => false
  "M0 0l,1 1"                    => false
  "M0 0l1--1"                    => false
  "M0 0l1. 1"                    => false
  "M0 0l1e 1"                    => false
  "M0 0a6 7 0 2 0 1 0"           => false
  "M0 0a6 7 0 1 1 0"             => false
}

// The chocolate box once lacked its last q, which left a curve two numbers short.
expect not is_well_formed("M50 83Q4 54 9 32c5-20 33-20 41 0 8-20 36-20 41 0 5 22-41 51z")
expect is_well_formed("M50 83Q4 54 9 32c5-20 33-20 41 0 8-20 36-20 41 0q5 22-41 51z")
