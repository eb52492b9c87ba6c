test "a name is put in lower case, with one hyphen between its words" {
  expect stem("Wren") == "wren"
  expect stem("Old Tom O'Shea, Jr.") == "old-tom-o-shea-jr"
  expect stem("../Élodie 2") == "élodie-2"
  expect stem("--print") == "print" and stem("wren.json") == "wren-json"
}

test "a name with nothing left of it gives hero" {
  expect stem(each("", "???", "..", "-", "🦜", "\u{301}")) == "hero"
}

test "letters and digits of any alphabet are kept, with their accents" {
  expect stem("ΟΔΥΣΣΕΑΣ Ёж") == "οδυσσεας-ёж" and stem("李 白 ٣") == "李-白-٣"
  expect stem("लक्ष्मी") == "लक्ष्मी" and stem("E\u{301}lodie") == "e\u{301}lodie"
  expect stem("Kit ❤\u{fe0f} 1\u{fe0f}\u{20e3}") == "kit-1"
}

test "the first 40 characters are kept, after a hyphen at the start is dropped" {
  expect stem("{"a".repeat(39)} b") == "a".repeat(39)
  expect stem("{"a".repeat(38)} bc") == "{"a".repeat(38)}-b"
  expect stem("?? {"É".repeat(41)}") == "é".repeat(40)
}

// The ticket's steps, one after another, for a name with no combining accents.
fn plain_stem(name: Str) -> Text {
  var text = ""
  for char in unicode.lower(name).chars {
    text.push_char(if unicode.is_letter(char) or unicode.is_digit(char) { char } else { '-' })
  }

  while text.contains("--") { text = text.replace("--", "-") }
  first = text.trim_prefix("-").char_list().first_items(40).map(char => "{char}").join("")
  if first.is_empty() { "hero" } else { first.trim_suffix("-") }
}

const pieces: List<Text> = ["a", "É", "李", "7", " ", "-", "/", ".", "?!", "Bartholomew", "ΣΑΣ"]

test "the name is what the ticket's steps give" (picked: List<u8>) {
  name = picked.map(index => pieces[Int(index) % pieces.size]).join("")
  expect stem(name) == plain_stem(name)
}

test "any name gives one short word that's safe to print, and to type in a shell" (name: Text) {
  found = stem(name.repeat(each(1, 50)))
  expect 1 <= found.char_count() <= 40 and not found.starts_with("-")
  expect found.char_list().all(char => unicode.is_printable(char) and not char.is_space())
  expect found.bytes.all(byte => byte >= 128 or byte is 'a'..='z' | '0'..='9' | '-')
}
