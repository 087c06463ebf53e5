const post = `<p>Th<b>é</b>&amp;<img src="a&amp;b" alt="tea">R&D&copy=2</p>`

fn words_in(view: View) -> Text { Marked.of(post).read(view).text.words().list().join(" ") }

expect words_in(:shown) == "Thé&R&D&copy=2"
expect words_in(:prose) == "Th é & tea R&D&copy=2"
expect words_in(:source) == `> Th > é > & src="a&b" alt="tea"> R&D&copy=2 >`

test "a reading knows where its parts were written" {
  reading = Marked.of(post).read(:prose)
  (part, written) = each(("é", "é</b>"), ("&", "&amp;<"), ("ea", "<img"), ("D", "D&copy"))
  expect reading.text.find_bytes(part).map(at => reading.origin(at)) == post.find_bytes(written)
}
