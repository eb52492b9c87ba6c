// Names a file after a hero.
import unicode

const max_chars = 40

// Returns the file's name without its ending, such as "old-tom" for Old Tom.
pub fn stem(hero_name: Str) -> Text {
  var kept = List<Char>()
  for char in unicode.lower(hero_name).chars {
    if kept.size == max_chars { break }
    is_in_word = kept.last() is some(last) and last != '-'
    if unicode.is_letter(char) or unicode.is_digit(char) or (is_in_word and is_accent(char)) {
      kept.push(char)
    } else if is_in_word {
      kept.push('-')
    }
  }

  if kept.last() == '-' { _ = kept.pop() }
  if kept.is_empty() { "hero" } else { kept.map(char => "{char}").join("") }
}

// Many alphabets write a letter's accent or vowel as a character of its own, after the letter.
fn is_accent(char: Char) -> Bool {
  unicode.category(char) is :nonspacing_mark | :spacing_mark
    and not unicode.is_default_ignorable(char)
}
