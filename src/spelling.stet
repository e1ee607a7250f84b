// Differences in spelling that nobody can see, and that mustn't tell two names apart.
import unicode

// Leaves out invisible characters, such as soft hyphens, and puts one plain space between words.
pub fn as_seen(text: Str) -> Text {
  visible = unicode.split_where(text, c => unicode.is_default_ignorable(c)).join("")
  unicode.words(visible).join(" ")
}
