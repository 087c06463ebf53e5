// Finds where the address of a Markdown link or picture ends.

// CommonMark allows a limit. Without one, a post full of open brackets would take quadratic time.
const max_depth = 32

// Returns the size of the `(address "title")` that `text` begins with, if CommonMark finds one.
pub fn size_of_target(text: Str) -> Size? {
  var rest = (try text.strip_prefix("(")).trim_start()
  rest = (try after_address(rest)).trim_start()
  if not rest.starts_with(")") { rest = (try after_title(rest)).trim_start() }
  text.size - (try rest.strip_prefix(")")).size
}

// The same for the `: address "title"` that follows a label where it's defined.
pub fn size_of_definition(text: Str) -> Size? {
  address = (try text.strip_prefix(":")).trim_start()
  rest = address[address.find_in_or_end(ascii_set(" \t\r\n"))..]
  text.size - (after_title(rest.trim_start()) else rest).size
}

// Returns the size of the `(address)` or the `[1]` that `text` begins with, if it can hardly be
// anything else. This is for a post that may not be Markdown, where "f[x](555)" is words. So unlike
// `size_of_target` it needs one of `/.:#` in the address, gives up at a square bracket, ends at the
// first `)`, and takes anything for a title.
pub fn size_of_plain_target(text: Str) -> Size? {
  if text.strip_prefix("[") is some(rest) {
    size = try rest.find_in(ascii_set("<>[]"))
    return if rest[size] == ']' and rest[..size].parse_digits(10) is not none {
      size + 2
    } else {
      none
    }
  }

  rest = try text.strip_prefix("(")
  size = try rest.find_in(ascii_set(")[]"))
  is_address = rest[..size].cut(' ').0.find_in(ascii_set("/.:#")) is not none
  if rest[size] == ')' and is_address { size + 2 } else { none }
}

fn after_address(text: Str) -> Str? {
  if text.starts_with("<") { return after_brackets(text, '>') }
  var at = 0, depth = 0
  loop {
    byte = try text.get(at)
    if byte.is_space() or (byte == ')' and depth == 0) { break }
    if byte == '(' { depth += 1 } else if byte == ')' { depth -= 1 }
    if depth > max_depth { return none }
    at += if byte == '\\' { 2 } else { 1 }
  }

  if depth == 0 { text[at..] } else { none }
}

fn after_title(text: Str) -> Str? {
  match try text.get(0) {
    '"' | '\'' => after_brackets(text, text[0])
    '(' => after_brackets(text, ')')
    else => none
  }
}

// `text` begins with an opening bracket or a quotation mark, which can't come again unescaped.
fn after_brackets(text: Str, closing: u8) -> Str? {
  var at = 1
  loop {
    byte = try text.get(at)
    if byte == closing { return text[at + 1..] }
    if byte == text[0] { return none }
    at += if byte == '\\' { 2 } else { 1 }
  }
}
