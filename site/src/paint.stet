// Puts the carpet's rectangles on a canvas.
import browser
import ./carpet { Frame, Patch }
import ./threads { Ink, Thread }

// Every failure is far brighter than any pass, so that it stands out without help from its hue.
pub table color_of(ink: Ink) -> Literal {
  :pass                         => "#17494d"
  :unreliable_pass              => "#54481f"
  :skip                         => "#666c7a"
  :suspect or :failure(:broken) => "#ff5c5c"
  :failure(:unreliable)         => "#ffc247"
  :failure(:machine)            => "#c49bff"
  :failure(:lone)               => "#ffffff"
}

pub fn paint(canvas: HTMLCanvasElement, frame: Frame, threads: [Thread], order: [Int]) {
  sharpness = window.device_pixel_ratio.ceil().to_int_clamped(1, 4)
  canvas.width = frame.width * sharpness
  canvas.height = frame.height * sharpness
  pen = canvas.get_context("2d") else return
  pen.scale(sharpness, sharpness)
  pen.set_line_dash([3.0, 2.0])
  for patch in frame.picture(threads, order) { paint_patch(pen, patch) }
}

fn paint_patch(pen: CanvasRenderingContext2D, patch: Patch) {
  Patch { across, down, ink } = patch
  if ink == :suspect {
    pen.stroke_style = color_of(ink)
    pen.stroke_rect(
      F64(across.from) + 0.5,
      F64(down.from) + 0.5,
      across.size() - 1,
      down.size() - 1,
    )
  } else {
    pen.fill_style = color_of(ink)
    pen.fill_rect(across.from, down.from, across.size(), down.size())
  }
}
