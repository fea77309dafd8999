// Names and measurements. Each one's range is part of its type, so it's checked once, where it's
// read from a request or from the disk.

pub type Label = Text where is_label(it)

fn is_label(text: Str) -> Bool {
  1 <= text.size <= 120 and not text.char_list().any(c => c.is_unsafe_to_print())
}
