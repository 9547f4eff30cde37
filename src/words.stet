// Text as a list of lower-case words, which is how the game compares everything that is said.
import unicode

// Splits a line into words. Case and punctuation are dropped, apart from an apostrophe in a word.
pub fn split(line: Str) -> List<Text> {
  plain = unicode.nfc(unicode.lower(line)).replace("’", "'")
  unicode
    .split_where(plain, char => not is_word_char(char))
    .map(word => Text(word.trim_chars("'")))
    .filter(word => not word.is_empty())
}

// Marks count, since Igbo puts tone marks on letters that already have a dot below.
fn is_word_char(char: Char) -> Bool {
  is_mark = unicode.category(char).label.starts_with("M")
  unicode.is_letter(char) or unicode.is_digit(char) or is_mark or char == '\''
}

// Whether the word is in a list that is written with spaces, such as "a an the".
pub fn is_among(word: Str, list: Str) -> Bool { list.words().any(each => each == word) }

// Whether any of the words is in such a list.
pub fn has_any(said: [Text], list: Str) -> Bool { said.any(word => is_among(word, list)) }

// Whether the run's words appear together and in order.
pub fn has_run(all: [Text], run: [Text]) -> Bool {
  any at in 0..=all.size - run.size { all[at..at + run.size] == run }
}

pub fn capitalize(text: Str) -> Text {
  var result = ""
  for char in text.chars {
    result.push_char(if result.is_empty() { unicode.title_char(char) } else { char })
  }

  result
}

expect split("  Who's the SOUP for, Dove?") == ["who's", "the", "soup", "for", "dove"]
expect split("'No-one’s'\t\u{1b}") == ["no", "one's"]
expect split("Ụnụ̀ niile") == ["ụnụ̀", "niile"]
expect split(" ?! ").is_empty()
expect is_among("an", "a an the") and not is_among("he", "a an the")
expect capitalize("ụnụ niile") == "Ụnụ niile"
expect has_run(split("soup for no one"), split("no one"))
expect not has_run(split("no soup for one"), split("no one"))
