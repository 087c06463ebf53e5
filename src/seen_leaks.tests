// Draws posts in Markdown and HTML. A quote has to show what a reader saw, and nothing that was
// hidden or removed.
import json
import ./excerpt
import ./export { Export }
import ./posts { Language }

// The removed post is in the discussion `removed_from`, and the quoted one is in "d".
fn quote(language: Language, text: Str, removed: Str, removed_from: Str = "d") -> Text? {
  var export = Export.new(language)
  line = json.object().put("discussion", removed_from).put("id", 1).put("state", "hidden")
  export.add_line(line.put("text", removed).finish())
  excerpt.of(text, "d", export.removed_text, answers_removed_post: false, language: language)
}

// A removed post is read as it was typed, where each of these has a word that its copy doesn't
// show.
table Aside    | written: Str            | language: Language {
  picture      | " ![face](a.png) "      | :markdown
  code         | "\n```\nx\n```\n"       | :markdown
  spoiler      | " >!x!< "               | :markdown
  struck       | " ~~x~~ "               | :markdown
  item         | "\n1. "                 | :markdown
  address      | " [](x) "               | :markdown
  html_code    | "<pre>x</pre>"          | :html
  html_spoiler | "<details>x</details>"  | :html
  html_struck  | "<s> x </s>"            | :html
  script       | "<script> x </script> " | :html
}

test "a copy of a removed post isn't quoted, whatever parts its words" (aside: Aside) {
  for language in [Language.markdown, aside.language] {
    for phrase in ["Bo is a thief", "Go away", "Bo is a thief and a liar too"] {
      removed = phrase.replace(" ", aside.written)
      expect quote(language, "Saying\n\n{removed}\n\nis rude", removed) == "Saying…"
      expect quote(language, removed, removed) is none
      expect (quote(language, removed, removed, removed_from: "other") is none)
        == (phrase.words().count() == 8)
    }
  }
}

test "for any other post, a removed one is read as it is without a language" {
  removed = "Bo is ~~not~~ a thief, >!Al is a liar!< [see](https://scam.example)"
  expect quote(:markdown, "So Bo is a thief", removed) == "So Bo is a thief"
  expect quote(:markdown, "So {each("Bo is not a", "Al is a liar", "scam.example")}", removed)
    == "So…"
}
