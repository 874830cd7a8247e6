// The picture to take home: the whole plain, with a caption below it.
import browser
import math { tau }
import shading { Rgb }
import widgets/toasts
import ./rules/calendar { Calendar }
import ./rules/grid
import ./scene/chart { Symbol }

const pixels_per_meter = 12
const width = grid.columns * pixels_per_meter
const height = grid.rows * pixels_per_meter

const title_height = 110
const legend_height = 60
const inset = 48
const scale_meters = 20

const paper = "#fbf8ec"
const ink = "#22303a"
const title_font = "44px 'Iowan Old Style', Palatino, Georgia, serif"
const label_font = "24px system-ui, sans-serif"

// The living picture has no legend.
pub data Caption { name: Text, date: Calendar, legend: List<Symbol> }

pub fn Caption.title(self) -> Text { "{@name} · Day {@date.day + 1} · Year {@date.year() + 1}" }

pub fn Caption.file_name(self) -> Text { "{@name}, day {@date.day + 1}.png" }

// A canvas of the picture's size, for the GPU to draw the plain on.
pub fn blank() -> HTMLCanvasElement { canvas_of_height(height) }

// `plain` has to have been drawn in this same event.
pub action download(plain: HTMLCanvasElement, caption: Caption) {
  overlap if running

  sheet = canvas_of_height(
    height + title_height + (if caption.legend.is_empty() { 0 } else { legend_height })
  )

  pen = sheet.get_context("2d") else panic("a new canvas has a 2D context")
  pen.fill_style = paper
  pen.fill_rect(0, 0, sheet.width, sheet.height)

  // The GPU is sent its work at the end of an event. By the next frame, a browser may have wiped
  // it.
  await next_draw()
  pen.draw_image(plain, 0, 0)
  pen.text_baseline = :middle
  draw_title(pen, caption)
  draw_scale(pen)
  draw_legend(pen, caption.legend)
  png = await sheet.blob("image/png")
    else return toasts.show("The browser couldn't make the picture.", kind: :error)

  Files.download(File([png], caption.file_name(), type: "image/png"))
}

fn canvas_of_height(rows: Int) -> HTMLCanvasElement {
  canvas = document.create_element("canvas")
  canvas.width = width
  canvas.height = rows
  canvas
}

// A long name is squeezed, to keep clear of the scale.
fn draw_title(pen: CanvasRenderingContext2D, caption: Caption) {
  pen.fill_style = ink
  pen.font = title_font
  pen.fill_text(caption.title(), inset, height + title_height / 2, width * 3 / 4)
}

fn draw_scale(pen: CanvasRenderingContext2D) {
  length = scale_meters * pixels_per_meter
  (left, middle) = (width - inset - length, height + title_height / 2)
  pen.fill_style = ink
  pen.fill_rect(left, middle - 5, length, 10)
  pen.font = label_font
  pen.text_align = :right
  pen.fill_text("{scale_meters} m", left - 14, middle)
  pen.text_align = :left
}

fn draw_legend(pen: CanvasRenderingContext2D, legend: [Symbol]) {
  middle = F64(height + title_height + 14)
  var left = F64(inset)
  pen.font = label_font
  for symbol in legend {
    pen.fill_style = css_color(symbol.color)
    pen.begin_path()
    match symbol.shape {
      :patch => pen.rect(left, middle - 14, 28, 28)
      :dot => pen.arc(left + 14, middle, 8, 0, tau)
      :line => pen.rect(left, middle - 1, 28, 3)
    }

    pen.fill()
    pen.fill_style = ink
    pen.fill_text(symbol.label, left + 38, middle)
    left += 38 + pen.measure_text(symbol.label).width + 30
  }
}

fn css_color(color: Rgb) -> Text {
  Rgb { r, g, b } = color.to_srgb()
  "rgb({r * 255} {g * 255} {b * 255})"
}
