// Reads a person's own picture from its file.
import browser
import ./grid { side, spot_count }
import ./ink { Color }
import ./separation { lightness }

pub data Photo { title: Text, lightnesses: List<Int> }

// This is none if the browser can't read the file as a picture.
pub fn read(file: File) -> Photo? {
  // The browser turns it upright, as it would to show it.
  bitmap = await window.create_image_bitmap(file) catch _ { return none }
  pen = OffscreenCanvas(side, side).get_context("2d", will_read_frequently: true)
    else panic("a new canvas has a 2D context")
  pen.fill_style = "white"
  pen.fill_rect(0, 0, side, side)

  (width, height) = fitted(bitmap.width, bitmap.height)
  pen.image_smoothing_quality = :high
  pen.draw_image(bitmap, (side - width) / 2, (side - height) / 2, width, height)
  bitmap.close()

  bytes = pen.get_image_data(0, 0, side, side).data.list()
  lightnesses = List.filled_by(spot_count, spot => {
    lightness(Color { red: bytes[4 * spot], green: bytes[4 * spot + 1], blue: bytes[4 * spot + 2] })
  })

  Photo { title: title_for(Files.name(file)), lightnesses }
}

// It's in whole spots, so that no edge is blurred into the margin.
fn fitted(width: Int, height: Int) -> (Int, Int) {
  longer = max(width, height)
  (max(1, (width * side + longer / 2) / longer), max(1, (height * side + longer / 2) / longer))
}

expect fitted(1200, 600) == (600, 300) and fitted(2, 3) == (400, 600)
expect fitted(1000, 333) == (600, 200) and fitted(1, 9000) == (1, 600)

fn title_for(name: Str) -> Text {
  title = name.cut_last('.').0
  if title.is_blank() { "Untitled" } else { title }
}

test title_for {
  "bands.png"     => "bands"
  "mi.abuela.JPG" => "mi.abuela"
  "sketch"        => "sketch"
  ".png"          => "Untitled"
}
