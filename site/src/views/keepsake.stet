// Saves a finished sheet as a picture, with a margin and a penciled caption.
import browser
import ../edition { SheetIndex, sheet_count }
import ../grid { side }
import ../ink { paper }
import ../paint/pixels
import ../studio
import ./canvas { css_of }

const margin = 48
const sheet_side = side + 2 * margin

pub action download(sheet: SheetIndex) {
  skip if running

  picture = studio.current.picture
  canvas = OffscreenCanvas(sheet_side, sheet_side)
  pen = canvas.get_context("2d") else panic("a new canvas has a 2D context")
  pen.fill_style = "{css_of(paper)}"
  pen.fill_rect(0, 0, sheet_side, sheet_side)

  print = pixels.of_sheet(studio.current.edition.sheets[sheet])
  pen.put_image_data(ImageData(Uint8ClampedArray(print.bytes), side), margin, margin)

  pen.fill_style = "#57504a"
  pen.font = "italic 16px Georgia, serif"
  caption = "{sheet + 1}/{sheet_count}   “{picture.title()}”"
  pen.fill_text(caption, margin, margin + side + 24, side)

  png = await canvas.convert_to_blob()
  bytes = (await png.array_buffer()).list()
  Files.download(Files.from_bytes("{picture.file_name()}-{sheet + 1}.png", "image/png", bytes))
}
