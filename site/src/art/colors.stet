// The pictures carry their colors and fonts as attributes, so that they look the same when saved.

pub const paper = "#fffaf0"
pub const manila = "#ecd9b0"
pub const carmine = "#ab3550"
pub const engraving = "#64243a"
pub const blush = "#fbebe2"
pub const skin = "#fff1e6"
pub const powder = "#f4f0f8"
pub const gold = "#e6b84a"
pub const soot = "#2b2530"

pub const serif = "'Iowan Old Style', 'Palatino Linotype', Georgia, 'Liberation Serif', serif"
pub const block_letters = "'Helvetica Neue', Arial, 'Liberation Sans', sans-serif"
