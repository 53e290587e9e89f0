// What counts as a space around a name, a heading or a cell.
import unicode

// `is_blank` alone decides what a space is, so text is blank exactly when trimming leaves none of
// it. It's asked when the program is built, since making a text of each character would be slow.
const spaces: List<Char> = blank_chars()

fn blank_chars() -> List<Char> {
  var found = List<Char>()
  for code in 0..=0xffff {  // Unicode has no spaces above this.
    if Char.of(u32(code)) is some(c) and "{c}".is_blank() { found.push(c) }
  }

  found
}

// `unicode.trim` would leave the zero-width spaces, which come with pasted text and can't be seen.
pub fn trim_spaces(text: Str) -> Str { unicode.trim_where(text, is_space) }

// Most cells begin and end with visible ASCII, which needs no search.
fn is_space(c: Char) -> Bool { c is not '!'..='~' and spaces.has(c) }
