// Splits a line into words, for both layouts.

pub const blank = ascii_set(" \t")

// Returns the first word, and what follows it.
pub fn first_word(text: Str) -> (Str, Str) {
  trimmed = text.trim_start()
  end = trimmed.find_in(blank) else trimmed.size
  (trimmed[..end], trimmed[end..])
}
