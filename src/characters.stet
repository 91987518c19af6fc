// What counts as a space or as a control character, in all three files.
import unicode

// These don't count around a cell, a label or a material's name. Pasted text often has the two that
// have no width, which Unicode doesn't call white space.
pub fn is_space(c: Char) -> Bool { c.is_space() or c is '\u{200b}' | '\u{feff}' }

pub fn trim_spaces(text: Str) -> Str { unicode.trim_where(text, c => is_space(c)) }

pub fn has_control_character(text: Str) -> Bool { text.chars.any(c => c.is_unsafe_to_print()) }
