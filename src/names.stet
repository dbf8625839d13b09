// The words that name cars, places and people. Each has one spelling, and can't contain anything
// that separates the parts of a line.

pub type Plate = Text where is_plate(it)
pub type Name = Text where is_name(it)  // The name of a place or a person.

fn is_plate(text: Str) -> Bool {
  1 <= text.size <= 16 and text.bytes.all(c => c is 'A'..='Z' | '0'..='9' | '-')
}

fn is_name(text: Str) -> Bool {
  1 <= text.size <= 32 and text.bytes.all(c => c is 'a'..='z' | '0'..='9' | '-' | '_' | '.')
}
