// How many bytes the runtime's own collections take. A save or a restore has to ask for its memory
// first (saves/memory.stet), so each module whose data it builds has an estimate beside that data's
// layout, in these terms.

// A Value, a Size and an Int each take a word.
pub const word_bytes = 8

// A list that grows as it's added to may have up to this many times the room that it needs.
pub const list_growth = 2

pub const pushed_word_bytes = list_growth * word_bytes

// No Map or Set that's been given its size, and no sort, takes more than this for an entry.
pub const entry_bytes = 80
