// Numbers that can be read from across a room. A character is two square pixels, one above the
// other, and `scale` says how many of those make the side of one dot in a digit.

pub type Scale = Size where it >= 1

const dots_down = 5

// Each digit is three dots wide, with a gap of one after it.
const dots_across = 4

const font: [Str; dots_down] = [
  "### ##  ### ### # # ### ### ### ### ### ",
  "# #  #    #   # # # #   #     # # # # # ",
  "# #  #  ###  ## ### ### ###   # ### ### ",
  "# #  #  #     #   #   # # #   # # #   # ",
  "### ### ### ###   # ### ###   # ### ### ",
]

pub fn width(digit_count: Size, scale: Scale) -> Int { (digit_count * dots_across - 1) * scale }

pub fn height(scale: Scale) -> Size { (dots_down * scale).ceil_div(2) }

// Returns none if even the smallest digits don't fit.
pub fn largest_scale(digit_count: Size, columns: Int, rows: Int) -> Scale? {
  require digit_count > 0

  Scale.of(min(columns / width(digit_count, 1), rows * 2 / dots_down))
}

pub fn lines(number: Size, scale: Scale) -> List<Text> {
  digits = "{number}"
  List.filled_by(height(scale), row => {
    var line = ""
    for column in 0..width(digits.size, scale) {
      x = column / scale
      line.add(
        block(has_dot(digits, x, row * 2 / scale), has_dot(digits, x, (row * 2 + 1) / scale))
      )
    }

    line
  })
}

fn has_dot(digits: Str, x: Int, y: Int) -> Bool {
  digit = Int(digits[x / dots_across] - '0')
  y < dots_down and font[y][digit * dots_across + x % dots_across] == '#'
}

table block(has_top: Bool, has_bottom: Bool) -> Str {
  true  | true  => "█"
  true  | false => "▀"
  false | true  => "▄"
  false | false => " "
}

expect lines(40, 1) == ["█ █ █▀█", "▀▀█ █ █", "  ▀ ▀▀▀"]
expect lines(7, 2) == ["██████", "    ██", "    ██", "    ██", "    ██"]
expect largest_scale(2, 14, 5) == 2 and largest_scale(2, 13, 5) == 1
expect largest_scale(2, 14, 2) is none
