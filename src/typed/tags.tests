fn written(text: Str) -> List<Text> { find(text).map(tag => copy text[tag.start..tag.end]) }
fn prose(text: Str) -> Text { find(text)[0].prose(text) }

test "a tag is found from bracket to bracket" {
  tag = each(
    "<P>",
    "</x>",
    "<x />",
    "<o:p/>",
    `<a href="x?a>b" title='<é>'>`,
    "<!-- it's -->",
    "[*]",
    "[/list:u:1x]",
    "<input type=checkbox checked>",
    "[emoji id=3]",
    "[url=https://x.example/?a=b]",
    "[img width=9]",
    `](https://x.example "Tea")`,
    "][12]",
  )

  expect written("é < [ {tag} ] > é") == [tag]
}

test "words in brackets aren't tags" {
  text = each(
    "[sic] <grin> [1] <3",
    "a <b and c> d",
    "[I know] [/r/tea]",
    "<bo@example.com> <https://x.example>",
    "f[x](555) f[x][y] f[x][]",
    `<a href="x`,
  )

  expect written(text) == []
}

test "a rare name is a tag if the post closes it" {
  expect written("[blur]a[/blur] <video muted></video>")
    == ["[blur]", "[/blur]", "<video muted>", "</video>"]
}

expect written("[code](x.example) [b](555)") == ["](x.example)", "[b]"]

test "a comment with a tag inside is whole only when HTML alone is looked for" {
  text = "<!-- a <b> c --> <!-- d > e"
  expect written(text) == ["<b>", "<!-- d >"]
  expect find_html(text).map(tag => copy text[tag.start..tag.end])
    == ["<!-- a <b> c -->", "<!-- d >"]
}

test "a tag's prose leaves out styles" {
  expect prose(`<img class="big" alt="Bo&#39;s" title=house>`) == "Bo's house"
  expect prose("[spoiler=He did it]") == "=He did it]"
  expect prose(each("[font=Times New Roman]", "<b>", "</a >")) == ""
}
