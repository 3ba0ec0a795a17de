// What counts as blank, in text that one person types for another to read.
import unicode

pub fn is_blank(text: Str) -> Bool {
  text.chars.all(c => c.is_space() or unicode.category(c) is :control | :format)
}
