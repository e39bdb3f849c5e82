// When two names are the same. The page and the server go by the same rule.
import unicode

// A name without its case, its spaces, or the invisible characters that pasted names often have.
pub fn spelling(name: Str) -> Text {
  var visible = ""
  for char in name.chars {
    if not char.is_space() and not unicode.is_default_ignorable(char) { visible.push_char(char) }
  }

  // Turkish pairs ı with I and i with İ, which name_key doesn't, so all four count as one letter.
  unicode.name_key(visible).replace("ı", "i").replace("i\u{307}", "i")
}
