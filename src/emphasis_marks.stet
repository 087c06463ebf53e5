// The marks that Markdown puts around emphasis, struck text and inline code.

pub const all: [Str] = ["*", "_", "~", "`"]

const bytes = ascii_set_where(byte => all.any(mark => mark[0] == byte))

// These also count between two letters, where an underscore is only itself.
pub const inside_word = ascii_set_where(byte => bytes.has(byte) and byte != '_')

pub fn has(c: Char) -> Bool { u8.of(Int(c)) is some(byte) and bytes.has(byte) }
