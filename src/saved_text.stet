// An option's list may come from a file, as in --beats "$(cat beats.txt)".

// Drops the one byte-order mark that some editors put at the very start of a file.
pub fn without_mark(text: Str) -> Str { text.trim_prefix("\u{feff}") }
