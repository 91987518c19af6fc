// The spaces that don't count around a cell, a label or a material's name.
import unicode

// Pasted text often has the two that have no width, which Unicode doesn't call white space.
pub fn is_space(c: Char) -> Bool { c.is_space() or c is '\u{200b}' | '\u{feff}' }

pub fn trim(text: Str) -> Str { unicode.trim_where(text, c => is_space(c)) }
