// Puts pixels on the screen.
import browser
import ../grid { side }
import ../ink { Color }
import ../paint/pixels { Pixels }

pub fn put(canvas: HTMLCanvasElement, pixels: Pixels) {
  pen = canvas.get_context("2d") else return
  image = ImageData(Uint8ClampedArray(pixels.bytes), pixels.region.width())
  pen.put_image_data(image, pixels.region.left, pixels.region.top)
}

// It's painted once, so give it a `key` that changes when its pixels do.
pub view Image(pixels: Pixels, label: Str, ...span) {
  <span class="image" ...>
    <canvas
      width={side}
      height={side}
      role="img"
      aria-label={label}
      on.mount={put(element, pixels)}
    ></canvas>
  </span>
}

pub view Swatch(color: Color) {
  <span class="swatch" style.background-color="rgb({color.red} {color.green} {color.blue})"></span>
}
