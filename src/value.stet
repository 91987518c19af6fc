// What an attribute can hold.
import ./number { Number }

pub type Value = number(Number) | text(Text) | truth(Bool)

// Writes the value as a formula would.
pub fn Value.written(self) -> Text {
  match self {
    :number(number) => number.trimmed()
    :text(text) => "\"{text.replace("\"", "\"\"")}\""
    :truth(truth) => if truth { "yes" } else { "no" }
  }
}

// Writes the value for a reader, with no quotes.
pub fn Value.plain(self) -> Text {
  if self is :text(text) { text } else { @written() }
}
