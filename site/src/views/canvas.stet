// Shows a picture, with one pixel of a canvas for each of its cells or dots.
import browser
import ../rules/color
import ../rules/separation { Picture }

pub view Canvas(picture: Picture, label: Str, ...canvas) {
  var surface: HTMLCanvasElement? = none

  task keep_painted {
    restart on picture, @surface

    if @surface is some(element) { paint(element, picture) }
  }

  <canvas role="img" aria-label={label} on.mount={@surface = element} ...></canvas>
}

fn paint(surface: HTMLCanvasElement, picture: Picture) {
  surface.width = picture.width
  surface.height = picture.height()
  pen = surface.get_context("2d") else return
  pen.put_image_data(ImageData(Uint8ClampedArray(rgba_bytes(picture)), picture.width), 0, 0)
}

fn rgba_bytes(picture: Picture) -> List<u8> {
  var bytes = List.filled(4 * picture.width * picture.height(), u8(255)), at = 0
  for row in picture.rows {
    for pixel in row {
      (bytes[at], bytes[at + 1], bytes[at + 2]) = color.channels(pixel)
      at += 4
    }
  }

  bytes
}
