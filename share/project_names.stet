// Compares projects' names as they read on a screen.
import text_search
import unicode

// Two names are the same if they have the same key. A page shows a run of spaces as one.
pub fn key_of(name: Str) -> Text {
  visible = unicode.split_where(name, is_invisible).join("")
  unicode.name_key(unicode.words(visible).join(" "))
}

pub fn sort_key(name: Str) -> Text { text_search.fold(key_of(name)) }

pub fn has_line_break(name: Str) -> Bool {
  name.chars.any(c => c is '\n'..='\r' | '\u{85}' | '\u{2028}' | '\u{2029}')
}

// Browsers draw nothing for U+FFF9 to U+FFFC either, though Unicode doesn't count them.
fn is_invisible(c: Char) -> Bool {
  unicode.is_default_ignorable(c)
    or c is '\u{FFF9}'..='\u{FFFC}'
    or (unicode.category(c) is :control and not c.is_space())
}
