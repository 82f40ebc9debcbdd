// What a terminal sends for special keys, and how to read the text of a screen.
pub const escape = "\x1b"
pub const ctrl_c = "\x03"
pub const ctrl_z = "\x1a"

// The number on each counter's tile, on a screen that's too short for large digits.
pub fn tile_numbers(screen: Str) -> List<Int?> {
  screen.lines()[2].replace("│", " ").words().map(face => face.to_int())
}
