// Puts pixels and colors on the screen.
import browser
import colors
import ../grid { side }
import ../ink { Color }
import ../paint/pixels { Pixels }

pub fn put(canvas: HTMLCanvasElement, pixels: Pixels) {
  pen = canvas.get_context("2d") else return
  image = ImageData(Uint8ClampedArray(pixels.bytes), pixels.region.width())
  pen.put_image_data(image, pixels.region.left, pixels.region.top)
}

// It's painted once, so give it a `key` that changes when its pixels do.
pub view Image(pixels: Pixels, label: Str, ...span) {
  <span class="image" ...>
    <canvas
      width={side}
      height={side}
      role="img"
      aria-label={label}
      on.mount={put(element, pixels)}
    ></canvas>
  </span>
}

// A style can't take just any text, so this is Stet's own kind of color, which prints as CSS.
pub fn css_of(color: Color) -> colors.Color {
  colors.rgb(u8(color.red), u8(color.green), u8(color.blue))
}

pub view Swatch(color: Color) {
  <span class="swatch" style.background-color="{css_of(color)}"></span>
}
