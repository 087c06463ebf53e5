fn digits_in(text: Str) -> Text { find(text).map(number => copy number.digits).join(" ") }

test digits_in {
  "+1 (555) 123-45.67"            => "15551234567"
  "1\n2\u{a0}3\u{200b}4\u{2013}5" => "12345"
  "（５５）٥"                     => "555"
  "1,2/3:4 or 5x6"                => "1 23 4 5 6"
  "none (.-)"                     => ""
}

expect find("é (1) 2, 3").map(number => number.start) == [4, 10]
