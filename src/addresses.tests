// Each address, with a bar before its core.
fn written(text: Str, found: [Address]) -> Text {
  found.map(each => "{text[each.start..each.core]}|{text[each.core..each.end]}").join(" ")
}

fn links_in(text: Str) -> Text { written(text, links(text)) }
fn bare_in(text: Str) -> Text { written(text, bare_links(text)) }
fn mail_in(text: Str) -> Text { written(text, mail(text)) }

test links_in {
  "see:HTTP://www.a.example/b?c=d,then"   => "HTTP://www.|a.example/b?c=d"
  "(www.café.example)"                    => "www.|café.example"
  "看https://例え.jp好"                   => "https://|例え.jp"
  "https://a.example/?to=ftp://b.example" => "https://|a.example/?to= ftp://|b.example"
  "awww.so a.example ://b"                => ""
}

test "a link goes on through the marks that its path and query may have" {
  for mark in `.-_/\:?#&=%+~@$`.chars {
    expect links_in("See https://a.example/b{mark}c now") == "https://|a.example/b{mark}c"
  }
}

test bare_in {
  "see:my-shop.co.example/a.html?b,then" => "my-|shop.co.example/a.html?b"
  "看t.me好 //café.example"              => "|t.me |café.example"
  "a.example www.b.example c.example"    => "|a.example |c.example"
  "bo.lee+x@mail.example.com @bo.lee"    => ""
  "/img/my_cat.min.gif e.g. 3.5mm ...so" => ""
}

test mail_in {
  "mailto:bo.lee@example.com?subject=Hi" => "bo.|lee@example.com"
  "josé@a.example,al@b.example--no"      => "|josé@a.example |al@b.example-"
  "@bo.lee tea@4. bo@home"               => ""
}

test "any text has its addresses inside it" (text: Text) {
  for address in links(text) + bare_links(text) + mail(text) {
    expect address.start <= address.core <= address.end <= text.size
  }
}
