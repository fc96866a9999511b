// The colors that the sheets share.
pub const black = "#221c18"
pub const white = "#fff"
pub const gray = "#a39c8c"
pub const red = "#b5483c"
pub const blue = "#1f3a6e"
