// Which spellings are the same seller, or the same order.
import unicode

// The one spelling by which a seller is known. Ç, for one, may be written as C and a cedilla.
pub fn plain_name(written: Str) -> Text { unicode.nfc(unicode.trim(written)) }

table is_invisible(char: Char) -> Bool {
  '\u{ad}'                => true  // a soft hyphen
  '\u{200b}'..='\u{200f}' => true  // spaces and joiners of no width, and marks of direction
  '\u{202a}'..='\u{202e}' => true  // changes of direction
  '\u{2060}'..='\u{206f}' => true  // the word joiner, and other marks of format
  '\u{feff}'              => true  // a byte-order mark
  else                    => false
}

// The one spelling by which an order is known. Unlike a name, it loses its invisible characters.
// They go first, since one could hide a space from trimming, or part a letter from its accent.
pub fn plain_id(written: Str) -> Text {
  var visible = ""
  for char in written.chars {
    if not is_invisible(char) { visible.push_char(char) }
  }

  plain_name(visible)
}
