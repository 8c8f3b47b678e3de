// The colors that carry meaning. style.css has the same ones, for the legend and the panel.

pub const speed = "#ffb547"
pub const bend = "#ff5c93"
pub const height = "#4fe0e8"
pub const lost = "#4b4f7c"
pub const ghost = "#cfd6ff"
pub const lime = "#c6f24e"
pub const night = "#0c1033"
pub const chalk = "#f6f3ff"
