// What a terminal sends for each key that the tests press. Enter is written as \r.
pub module

pub const escape = "\x1b"
pub const backspace = "\x7f"
pub const up = "\x1b[A"
pub const down = "\x1b[B"
pub const left = "\x1b[D"
pub const page_up = "\x1b[5~"
pub const page_down = "\x1b[6~"
pub const ctrl_a = "\x01"
pub const ctrl_c = "\x03"
pub const ctrl_d = "\x04"
pub const ctrl_n = "\x0e"
pub const ctrl_o = "\x0f"
pub const ctrl_q = "\x11"
pub const ctrl_u = "\x15"
pub const ctrl_x = "\x18"
