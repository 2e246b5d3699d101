// The values that come from a client. Each one's limits are part of its type, so they're checked
// once, where it's read from a request or from the disk.

// The name of a job or a step.
pub type Name = Text where is_name(it)

fn is_name(text: Str) -> Bool {
  1 <= text.size <= 32 and text.bytes.all(c => c is 'a'..='z' | '0'..='9' | '-' | '_' | '.')
}
