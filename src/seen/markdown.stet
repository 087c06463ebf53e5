// Splits a post in Markdown into the pieces that it would have in HTML.
import html
import ../markdown_links
import ../typed/own_words
import ./emphasis { Delimiter, Emphasis }
import ./markdown_blocks as blocks
import ./markdown_tags { TagFinder }
import ./pieces { Element, Piece }
import ./spoiler_marks

type Reader {
  text: Str,
  lower: Str,  // the same in lowercase
  tag_finder: TagFinder,
  at: Size = 0,
  pieces: List<Piece> = [],
  open_spoilers: Int = 0,
  has_list: Bool = false,
}

// What's known of the paragraph that's being read. `last_backticks` has where the last row of each
// length begins, so that no search for a closing one is in vain.
type Paragraph { end: Size, last_backticks: Map<Size, Size> }

// A bracket that may turn out to begin a link or a picture.
data Bracket { piece: Size, is_picture: Bool }

pub fn pieces_of(post: Str) -> List<Piece> {
  text = post.trim_prefix("\u{feff}").replace("\r\n", "\n").replace("\r", "\n")
  lower = text.lower_ascii()
  var reader = Reader { text, lower, tag_finder: TagFinder(text) }
  while reader.at < text.size { reader.read_block() }
  reader.pieces
}

// Adds a piece in place of the next `size` bytes.
fn Reader.add(edit self, take piece: Piece, size: Size) {
  @pieces.push(piece)
  @at += size
}

fn Reader.keep(edit self, size: Size) { @add(:text(@text[@at..@at + size]), size) }

fn Reader.read_block(edit self) {
  if @text[@at] == '\n' { return @keep(1) }

  // A comment or a tag may have run on into the middle of this line.
  if @at > 0 and @text[@at - 1] != '\n' { return @read_paragraph() }

  line = blocks.first_line(@text[@at..])
  if blocks.is_rule(line, @is_below_text()) { return @add(:unseen, line.size) }

  lead = blocks.size_of_list_marks(line)
  @has_list = @has_list or lead > 0
  if blocks.size_of_code(@text[@at..], lead) is some(size) {
    return @add(:start(Element { name: "```", role: :code, is_void: true }), size)
  }

  // It's left out with its block quote, and nothing in it hides what comes after that.
  if blocks.size_of_quoted_code(@text[@at..]) is some(size) { return @add(:text("> "), size) }

  if lead > 0 { @add(:unseen, lead) }
  if blocks.heading(line[lead..]) is some((start, end)) {
    line_end = @at + line.size - lead
    @add(:mark, start)
    @read_inline(@at + end - start)
    @at = max(@at, line_end)
    return
  }

  // An export may spell each > as a reference, even the escaped mark of a block quote.
  if line[lead..].trim_start().starts_with("\\&gt;") {
    @at += line[lead..].find_or_end('&')
    if @text[@at..].starts_with(spoiler_marks.spelled_opening) { @keep("&gt;".size) }
  }

  @read_paragraph()
}

fn Reader.is_below_text(self) -> Bool {
  above = @text[..@at].trim_suffix("\n")
  not (above.cut_last('\n').1 else above).is_blank()
}

fn Reader.read_paragraph(edit self) {
  @read_inline(@at + blocks.size_of_paragraph(@text[@at..], @has_list))
}

const inline_marks = ascii_set("\\`<>!&[]*_~")

fn Reader.read_inline(edit self, end: Size) {
  text = @text[..end]
  paragraph = Paragraph { end, last_backticks: last_backticks(text, @at) }
  var emphasis = Emphasis.new(), brackets = List<Bracket>()
  while @at < end {
    rest = text[@at..]
    match rest[0] {
      '\\' => @read_escape(rest)
      '`' => @read_code(paragraph)
      '<' => @read_html(end)
      '>' if rest.starts_with(spoiler_marks.opening) => @open_spoiler(spoiler_marks.opening)
      '&' if rest.starts_with(spoiler_marks.spelled_opening) =>
        @open_spoiler(spoiler_marks.spelled_opening)
      '!' if @closes_spoiler(spoiler_marks.closing, end) => @close_spoiler(spoiler_marks.closing)
      '!' if @closes_spoiler(spoiler_marks.spelled_closing, end) =>
        @close_spoiler(spoiler_marks.spelled_closing)
      '&' => if html.parse_reference(rest[1..], in_attribute: true) is some((_, size)) {
        @keep(1 + size)
      } else {
        @add(:text("&amp;"), 1)
      }
      '*' | '_' | '~' => {
        marks = blocks.leading_marks(rest)
        emphasis.add(Delimiter(text[..@at], marks, rest[marks.size..]), edit @pieces)
        @at += marks.size
      }
      '[' | '!' if rest.trim_prefix("!").starts_with("[") => brackets.push(@open_bracket())
      ']' => if brackets.pop() is some(bracket)
          and markdown_links.size_of_target(rest[1..]) is some(size) {
        @close_link(bracket, 1 + size)
      } else {
        @keep(1)
      }
      else => @keep(max(rest.find_in_or_end(inline_marks), 1))
    }
  }
}

// The element is named after its mark, so that no tag can close it.
fn Reader.open_spoiler(edit self, mark: Str) {
  @open_spoilers += 1
  @add(:start(Element { name: spoiler_marks.opening, role: :spoiler }), mark.size)
}

// The end of "<b>Wow!</b>" doesn't close a spoiler, however its brackets are spelled.
fn Reader.closes_spoiler(self, mark: Str, paragraph_end: Size) -> Bool {
  @open_spoilers > 0
    and @text[@at..paragraph_end].starts_with(mark)
    and not @tag_finder.begins_html(@at + mark.size - 1, paragraph_end)
}

fn Reader.close_spoiler(edit self, mark: Str) {
  @open_spoilers -= 1
  @add(:end(spoiler_marks.opening), mark.size)
}

fn Reader.open_bracket(edit self) -> Bracket {
  is_picture = @text[@at] == '!'
  if is_picture { @add(:mark, 0) }
  @keep(if is_picture { 2 } else { 1 })
  Bracket { piece: @pieces.size - 1, is_picture }
}

// `size` is that of the closing bracket and the address.
fn Reader.close_link(edit self, bracket: Bracket, size: Size) {
  if bracket.is_picture {
    @pieces[bracket.piece] = :start(Element { name: "![", role: :image })
    @add(:end("!["), size)
  } else {
    @pieces[bracket.piece] = :mark
    @add(:mark, size)
  }
}

const punctuation = ascii_set_where(c => c is '!'..='/' | ':'..='@' | '['..='`' | '{'..='~')

fn Reader.read_escape(edit self, rest: Str) {
  if @text.get(@at + 1) == '\n' { return @add(:unseen, 1) }
  if not (rest.get(1) is some(next) and punctuation.has(next)) { return @keep(1) }

  // An escaped > still begins a block quote.
  @add(if rest[1] == '>' { :unseen } else { :mark }, 1)
  @add(:text(rest[1..2].replace("&", "&amp;")), 1)
}

fn last_backticks(text: Str, from: Size) -> Map<Size, Size> {
  var last = Map<Size, Size>(), at = from
  while text[at..].find('`') is some(distance) {
    size = blocks.leading_marks(text[at + distance..]).size
    last[size] = at + distance
    at += distance + size
  }

  last
}

fn Reader.read_code(edit self, paragraph: Paragraph) {
  backticks = blocks.leading_marks(@text[@at..paragraph.end]).size
  if not (paragraph.last_backticks.get(backticks) is some(last) and last > @at) {
    return @keep(backticks)
  }

  rest = @text[@at + backticks..paragraph.end]
  var size = rest.find_or_end('`')
  while blocks.leading_marks(rest[size..]).size != backticks {
    size += blocks.leading_marks(rest[size..]).size
    size += rest[size..].find('`') else panic("a later row has this length")
  }

  // A space at each end only sets the code apart from its backticks.
  var code = rest[..size]
  if code.starts_with(" ") and code.ends_with(" ") and not code.is_blank() {
    code = code[1..size - 1]
  }

  // Code has no references, and no BBCode.
  @add(:mark, backticks)
  @add(:text(code.replace("&", "&amp;").replace("[", "&#91;")), size)
  @add(:mark, backticks)
}

fn Reader.read_html(edit self, paragraph_end: Size) {
  if @tag_finder.begins_html(@at, paragraph_end) {
    (found, size) = pieces.first_of_html(@text[@at..])
    @pieces.append(found)
    @at += size
  } else if own_words.begins_with_opening_tag(@lower[@at..]) {
    // A block quote's tags count even if they aren't good HTML.
    @add(:start(Element { name: "blockquote", role: :plain }), 1)
  } else if own_words.size_of_closing_tag(@lower[@at..]) is some(size) {
    @add(:end("blockquote"), size)
  } else {
    @keep(size_of_bracketed_address(@text[@at..]) else 1)
  }
}

// Nothing in "<https://a.example/_b_>!" is emphasis, or begins a spoiler.
fn size_of_bracketed_address(text: Str) -> Size? {
  end = 1 + try text[1..].find_in(ascii_set("<> \t\n"))
  is_address = text[end] == '>' and (text[..end].contains("://") or text[..end].has('@'))
  if is_address { end + 1 } else { none }
}
