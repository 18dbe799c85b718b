// What the forms for a recipe and for a product share.

// What's wrong with a form, in words for whoever filled it in.
pub data Mistake { message: Text }

// Splits a field's text into its parts, trimmed, and leaves out blank ones.
pub fn parts_of(text: Str, separator: u8) -> List<Text> {
  text.split(separator).list().filter(part => not part.is_blank()).map(part => "{part.trim()}")
}
