fn spellings(text: Str) -> List<Text> { split(text).map(word => copy text[word.start..word.end]) }
fn keys(text: Str) -> List<u64> { split(text).map(word => word.key) }

expect spellings(" *Don't*, 42—café\n") == ["Don", "t", "42", "café"]
expect spellings("绿茶ok。🍵🍵") == ["绿", "茶", "ok", "🍵", "🍵"]
expect spellings("\u{301}?!") == []

test "a word's key ignores case, accents, width and invisible characters" {
  expect keys(each("CAFÉ", "cafe\u{301}", "ｃａｆｅ", "ca\u{200b}fe")) == keys("cafe")
  expect keys("ЧАЙ") == keys("чай") and keys("tea") != keys("teas")
}

test "each letter of a script that has no spaces is a word" {
  letter = each("茶", "ち", "チ", "ก", "ກ", "ក", "က")
  expect spellings(letter + letter) == [letter, letter]
}

test "a word in decorative letters is the same word" {
  expect keys(each("\u{1d42d}\u{1d41e}\u{1d41a}", "\u{1d413}\u{1d404}\u{1d400}", "ᵗᵉᵃ"))
    == keys("tea")
}
