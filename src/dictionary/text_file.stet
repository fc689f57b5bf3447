// What a dictionary's file and a procedure's have in common.
pub module

const byte_order_mark = "\u{feff}"

// Returns the file's lines, without the mark that a Windows editor may have put before the first.
pub fn lines(text: Str) -> List<Str> { text.trim_prefix(byte_order_mark).lines() }
