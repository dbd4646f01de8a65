// Cleans up typed text, and puts it in the forms that it's compared in.
import unicode

// Text from a web page can have characters that don't show. Joiners and marks stay, since they
// change how the letters beside them look.
pub fn as_seen(text: Str) -> Text {
  if text.bytes.all(byte => byte < 128) { return text }
  parts = unicode.split_where(
    text,
    char => unicode.is_default_ignorable(char)
      and char is not '\u{200c}' | '\u{200d}'
      and unicode.mark_category(char) is none,
  )
  parts.join("")
}

// Leaves one plain space between words, and none at the ends.
pub fn tidied(text: Str) -> Text { visible_words(as_seen(text)).join(" ") }

fn visible_words(text: Str) -> List<Text> {
  unicode.words(text).filter(word => not word.is_blank()).map(word => "{word}")
}

// The name of a group or a class, in the form that it's compared in.
pub fn spelling_key(name: Str) -> Text { unicode.name_key(tidied(name)) }

pub fn has_letter(word: Str) -> Bool { word.chars.any(char => unicode.is_letter(char)) }

// Parts a name from any numbers and marks after its last letter. An accent or a vowel sign that's
// written after that letter belongs to it.
pub fn cut_at_marks(name: Str) -> (Str, Str) {
  after = unicode.split_suffix_where(name, char => not unicode.is_letter(char)).1
  marks = unicode.split_prefix_where(after, char => unicode.mark_category(char) is not none).1
  (name[..name.size - marks.size], marks)
}
