// The Morse alphabet, in the order that its letters are taught.
import json { Json }

pub table Flash | symbol: Str {
  short         | "•"
  long          | "–"
}

// Short, common letters come first, so that even the earliest messages can be real words.
pub table Letter | code: Str {
  e              | "."
  t              | "-"
  a              | ".-"
  n              | "-."
  i              | ".."
  m              | "--"
  s              | "..."
  o              | "---"
  r              | ".-."
  h              | "...."
  d              | "-.."
  u              | "..-"
  c              | "-.-."
  l              | ".-.."
  p              | ".--."
  g              | "--."
  w              | ".--"
  k              | "-.-"
  f              | "..-."
  b              | "-..."
  y              | "-.--"
  v              | "...-"
  j              | ".---"
  x              | "-..-"
  q              | "--.-"
  z              | "--.."
}

pub Letter is Json

pub fn Letter.from_char(char: Char) -> Letter? { Letter.from_name("{char.lower_ascii()}") }

pub fn Letter.capital(self) -> Text { @name.upper_ascii() }

pub fn Letter.flashes(self) -> List<Flash> {
  @code.bytes.map(mark => if mark == '.' { Flash.short } else { Flash.long })
}

// The letter's flashes as they're written on the screen, such as "• –".
pub fn Letter.pattern(self) -> Text { @flashes().map(flash => flash.symbol).join(" ") }
