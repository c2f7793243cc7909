// A small picture of a room's carpet, for the scrapbook. It needs no GPU.
import browser
import ../rules/loom { columns, rows }
import ../weaves/design { Design }
import ./fluff { dye }

const knots_per_pixel = 2
pub const width = columns / knots_per_pixel
pub const height = rows / knots_per_pixel

// Only one quarter is worked out, since the others mirror it.
pub fn paint(canvas: HTMLCanvasElement, seed: u32) {
  pen = canvas.get_context("2d") else return
  design = Design(seed)
  var bytes = List.filled(width * height * 4, u8(255))
  for y in 0..height / 2 {
    for x in 0..width / 2 {
      yarn = design.yarn_at(x * knots_per_pixel, y * knots_per_pixel)
      colour = dye(yarn.colour, yarn.shade)
      for row in [y, height - 1 - y] {
        for column in [x, width - 1 - x] {
          at = (row * width + column) * 4
          bytes[at] = u8.wrap(colour >> 16)
          bytes[at + 1] = u8.wrap(colour >> 8)
          bytes[at + 2] = u8.wrap(colour)
        }
      }
    }
  }

  pen.put_image_data(ImageData(bytes, width, sh: height), 0, 0)
}
