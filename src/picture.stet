// Pictures in square pixels, two to a terminal cell.
import extra/tui { Color, Frame, Style }

pub data Paint { red: u8, green: u8, blue: u8 }

pub fn paint(red: u8, green: u8, blue: u8) -> Paint { Paint { red, green, blue } }

// Goes from this paint to the other as `share` goes from 0 to 1, and stays there beyond.
pub fn Paint.mix(self, other: Paint, share: F64) -> Paint {
  weight = (share * 256.0).to_int_clamped(0, 256)
  Paint {
    red: mix_channel(@red, other.red, weight),
    green: mix_channel(@green, other.green, weight),
    blue: mix_channel(@blue, other.blue, weight),
  }
}

fn mix_channel(from: u8, to: u8, weight: Int) -> u8 {
  u8((Int(from) * (256 - weight) + Int(to) * weight) / 256)
}

pub fn Paint.color(self) -> Color { :rgb(@red, @green, @blue) }
fn Paint.brightness(self) -> Int { (3 * Int(@red) + 6 * Int(@green) + Int(@blue)) / 10 }

// Pixel (0, 0) is at the bottom left, so that y is height.
pub type Picture { pub readonly width: Size, pub readonly height: Size, pixels: List<Paint> }

pub fn Picture.new(columns: Size, rows: Size, backdrop: Paint) -> Picture {
  Picture { width: columns, height: 2 * rows, pixels: List.filled(columns * 2 * rows, backdrop) }
}

// Whatever falls outside the picture is clipped.
pub fn Picture.blend(edit self, x: Int, y: Int, over: Paint, opacity: F64 = 1.0) {
  if not (0 <= x < @width and 0 <= y < @height) { return }
  edit pixel = @pixels[y * @width + x]
  pixel = pixel.mix(over, opacity)
}

// Paints a column from `bottom` to `top`. A pixel that's partly covered gets that much paint.
pub fn Picture.fill_column(
  edit self,
  x: Int,
  bottom: F64,
  top: F64,
  over: Paint,
  opacity: F64 = 1.0,
) {
  for y in bottom.floor().to_int_clamped(0, @height)..top.ceil().to_int_clamped(0, @height) {
    @blend(x, y, over, opacity * (min(top, F64(y + 1)) - max(bottom, F64(y))))
  }
}

pub fn Picture.put_on(self, edit frame: Frame) {
  for row in 0..@height / 2 {
    upper = (@height - 1 - 2 * row) * @width
    for x in 0..@width {
      (glyph, style) = cell(@pixels[upper + x], @pixels[upper - @width + x])
      frame.put(x, row, glyph, style)
    }
  }
}

// Dark pixels are drawn as ink, so a terminal with no colors still shows their outline.
fn cell(upper: Paint, lower: Paint) -> (Str, Style) {
  if upper.is_dark() and not lower.is_dark() {
    return ("▀", Style { color: upper.color(), background: lower.color() })
  }

  style = Style { color: lower.color(), background: upper.color() }
  (if upper == lower and not upper.is_dark() { " " } else { "▄" }, style)
}

fn Paint.is_dark(self) -> Bool { @brightness() < 110 }

test "a picture is drawn from the bottom up, and clipped" {
  var picture = Picture.new(3, 2, paint(255, 255, 255)), frame = Frame.new((3, 2))
  picture.fill_column(0, -5.0, 1.0, paint(0, 0, 0))
  picture.blend(1, 3, paint(0, 0, 0))
  picture.blend(3, 0, paint(0, 0, 0))
  picture.put_on(edit frame)
  expect frame.text().lines().map(line => line.trim_end()) == [" ▀", "▄"]
}

expect paint(0, 100, 200).mix(paint(100, 100, 0), 0.5) == paint(50, 100, 100)
