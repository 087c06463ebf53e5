// Returns `text` from the first word that repeats `removed`, which was a post in "tea".
fn repeat(removed: Str, text: Str, discussion: Str = "tea") -> Text? {
  var known = RemovedText.new()
  known.add("tea", removed, language: none)
  at = known.first_repeat(discussion, Marked.of(text), text.size)
  if at < text.size { text[at..] } else { none }
}

const long = "one two three four five six seven eight nine"

test "four words in a row are a repeat, however they're written" {
  expect repeat(long, "So: SIX, *seven*\n\neight nine!") == "SIX, *seven*\n\neight nine!"
  expect repeat(long, "six seven eight and nine") is none
  expect repeat(long, "four three two one") is none
  expect repeat("他住在中山路十号", "别说他住在中山了") == "他住在中山了"
}

test "a shorter post is repeated by all of its words" {
  expect repeat("Go away", "Why say go away?") == "go away?"
  expect repeat("Go away", "Let it go") is none
  expect repeat("no", "I know") is none
  expect repeat(each("", "?!"), "Anything?!") is none
}

test "a short answer below a quote is a repeat by itself" {
  expect repeat("> {long}\n\nYou fool", "Is 'you fool' an argument?") == "you fool' an argument?"
}

test "an address or a long number is a repeat by itself" {
  removed = "Write to bo@example.com, call 555-0199 or see http://x.example in 2020."
  expect repeat(removed, "Is bo@example.com his?") == "bo@example.com his?"
  expect repeat(removed, "Not 555 0199") == "555 0199"
  expect repeat(removed, "Avoid http://x.example") == "http://x.example"
  expect repeat(removed, "It was 2020") is none
}

test "in another discussion it takes eight words" {
  expect repeat(long, "a two three four five six seven eight nine", "jam") == long[4..]
  expect repeat(long, "three four five six seven eight nine", "jam") is none
}

test "what a removed post quoted is its text too, in any discussion" {
  removed = each("> {long}\n\nNo", "[quote]{long}[/quote]No", "<p>&gt; {long}</p>No")
  expect repeat(removed, "So {long}", each("tea", "jam")) == long
}

test "words inside a tag are a repeat, in either post" {
  tag = each("<img alt='{long}'>", "<!-- {long} -->", "[spoiler={long}]")
  expect repeat(tag, "So {long}") == long
  expect repeat(long, "So {tag}") == tag
  expect repeat(long, "So <a href=/two-three-four-five>") == "<a href=/two-three-four-five>"
}

test "words that read as a tag's attributes are a repeat, but its styles aren't" {
  removed = `See <img class="one two three four" Bo is a thief> here`
  expect repeat(removed, "So Bo is a thief") == "Bo is a thief"
  expect repeat(removed, "So one two three four") is none
}

test "words in brackets count like any others" {
  text = each("Bo is a [thief]", "<Bo is a thief>", "Bo <i>is</i> a <thief>", "[Bo is a thief](/x)")
  expect repeat(text, "So Bo is a thief") == "Bo is a thief"
  expect repeat("Bo is a thief", text) is not none
  expect repeat("Bo is a thief", "Bo is [not] a thief") is none
}

test "a link is the same without its scheme or www., but only in its own discussion" {
  expect repeat("Try www.tea.shop now", "Not http://tea.shop/x") == "http://tea.shop/x"
  expect repeat("Try www.tea.shop now", "Not TEA[.]shop") == "TEA[.]shop"
  expect repeat("Try www.tea.shop now", "Not tea.shop", "jam") is none
  expect repeat("Links begin with www. as a rule", "See www.tea.shop") is none
}

test "a number is a repeat inside a tag too, but only in its own discussion" {
  expect repeat("<a href='tel:5551234'>Ring</a>", "Not 0 555 12") == "0 555 12"
  expect repeat("Ring 555 1234", "Not [url=tel:5551234]") == "[url=tel:5551234]"
  expect repeat("Ring 555 1234", "Not 5551234", "jam") is none
  expect repeat("<img width=555 height=123> &#55512;", "Not 555123") is none
}

test "a handle, or digits in other company, is a repeat as a whole" {
  expect repeat("Ask @bo.lee about it", "Not Bo Lee") == "Bo Lee"
  number = each("555/0199", "555,0199")
  expect repeat("Ring {number} about it", "Not {number}") == number
}

test "so is a link whose scheme was cut off" {
  expect repeat("Try ://tea.shop about it", "Not ://tea.shop") == "tea.shop"
}

test "a repeat is found if just its first letter is before the limit" {
  var known = RemovedText.new()
  known.add("tea", long, language: none)
  expect known.first_repeat("tea", Marked.of("So {long}"), 4) == 3
}

test "a stray quotation mark in a tag doesn't hide the words after it" {
  stray = `<i class="a"">`
  words = each("Bo is a thief", `<img alt="Bo is a thief">`)
  expect repeat("{stray}{words}{stray}", "So Bo is a thief") == "Bo is a thief"
}

test "a block quote's mark inside a comment doesn't hide a short answer" {
  removed = "> Is he honest?\n\nBo <!-- x {each("\n>", "[quote]")} x --> steals"
  expect repeat(removed, "So Bo steals") == "Bo steals"
}
