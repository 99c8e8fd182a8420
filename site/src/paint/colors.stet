// The colors that the pictures share with the page. style.css has them under the same names.

pub const paper = "#fffaf0"
pub const ink = "#27365a"
pub const crayon = "#d9482f"
pub const gold = "#ffd95a"
