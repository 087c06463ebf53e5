// Finds links and mail addresses in running text, whatever touches them.
import unicode
import ./words

// The address is at `start..end`. Its core is a link without its scheme and "www.", or a mail
// address from the last word before the @, since "Contact-" may be a label or a part of the name.
pub data Address { start: Size, core: Size, end: Size }

const scheme_bytes = ascii_set_where(c => c.is_letter() or c.is_digit())
const name_marks = ascii_set("._+-%\\")
const label_marks = ascii_set("_-\\")
const host_marks = ascii_set(".-\\")

// A link may have others, but in a post they're likelier to end it. To end it too soon is safe.
const link_marks = ascii_set(".-_/\\:?#&=%+~@$")

// Returns the links that begin with a scheme or "www.".
pub fn links(text: Str) -> List<Address> {
  lower = text.lower_ascii()
  var prefixes = List<(Size, Size)>()
  for at in lower.bytes.find_all_bytes("://") {
    start = lower[..at].trim_end_chars(scheme_bytes).size
    if start == at { continue }
    prefixes.push((start, at + if lower[at..].starts_with("://www.") { 7 } else { 3 }))
  }

  for at in lower.bytes.find_all_bytes("www.") {
    before = lower[..at]
    is_in_word = at > 0 and scheme_bytes.has(before[at - 1])
    if not is_in_word and not before.ends_with("://") { prefixes.push((at, at + 4)) }
  }

  prefixes.sort()

  // One link may lead on to another, as in a redirect.
  List.filled_by(prefixes.size, at => {
    (start, core) = prefixes[at]
    next = max(core, prefixes.get(at + 1)?.0 else text.size)
    Address { start, core, end: core + size_of_address(text[core..next], link_marks) }
  })
}

// Returns the other links, such as "bit.ly/abc". As in a mail address, the core begins at the last
// word before the first dot.
pub fn bare_links(text: Str) -> List<Address> {
  var found = List<Address>(), from = 0
  for link in links(text) {
    found.append(bare_links_in(text[..link.start], from))
    from = link.end
  }

  found + bare_links_in(text, from)
}

// Looks in `text[start..]`, which has no link of the other kind.
fn bare_links_in(text: Str, start: Size) -> List<Address> {
  var found = List<Address>(), from = start
  for distance in text[start..].bytes.find_all_bytes(".") {
    dot = start + distance
    if dot < from or not begins_with_two_letters(text[dot + 1..]) { continue }
    (before, name) = unicode.split_suffix_where(text[..dot], c => is_part(c, label_marks))
    last = words.split(name).last() else continue
    from = dot + size_of_address(text[dot..], link_marks)

    // A part of a mail address isn't a link, and nor is a file's name in a path.
    is_in_mail =
      before.ends_with("@") or text.get(dot + size_of_address(text[dot..], name_marks)) == '@'
    is_in_path = before.ends_with("/") and not before.ends_with("//")
    if not is_in_mail and not is_in_path {
      found.push(Address { start: before.size, core: before.size + last.start, end: from })
    }
  }

  found
}

// A host's last part does, but that of "e.g." or "3.5mm" doesn't.
fn begins_with_two_letters(text: Str) -> Bool {
  (letters, _) = unicode.split_prefix_where(text, c => unicode.is_letter(c) and words.is_in_word(c))
  letters.char_count() >= 2
}

pub fn mail(text: Str) -> List<Address> {
  var found = List<Address>()
  for at in text.bytes.find_all_bytes("@") {
    end = at + 1 + size_of_address(text[at + 1..], host_marks)
    if not text[at + 1..end].trim_chars(host_marks).has('.') { continue }
    (before, name) = unicode.split_suffix_where(text[..at], c => is_part(c, name_marks))
    last = words.split(name).last() else continue
    found.push(Address { start: before.size, core: before.size + last.start, end })
  }

  found
}

// Returns the start of the address that `at` is in, or else `at`.
pub fn start_around(text: Str, at: Size) -> Size {
  all = links(text) + bare_links(text) + mail(text)
  all.first_where(address => address.start <= at < address.end)?.start else at
}

// Returns the size of the address that `text` begins with. A sentence may go on with no space,
// after an ellipsis or a dash, or in a script that has none.
fn size_of_address(text: Str, marks: AsciiSet) -> Size {
  var previous = ' '
  for (at, c) in unicode.char_indices(text) {
    is_doubled = c == previous and c is '.' | '-'
    is_own_letter = words.stands_alone(c) and not (previous is 'a'..='z' | 'A'..='Z' | '0'..='9')
    if is_doubled or not (is_part(c, marks) or is_own_letter) { return at }
    previous = c
  }

  text.size
}

fn is_part(c: Char, marks: AsciiSet) -> Bool {
  words.is_in_word(c) or (Int(c) < 128 and marks.has(u8(Int(c))))
}
