// Where the page is on the canvas. The style sheet decides that, by placing an empty element.
import browser
import shading { Camera2d, Vec2, vec2 }
import ./draw/pad { page_size }
import ./draw/room { Room }

pub type Placement { corner: Vec2, cells_per_pixel: F32 }

pub fn Placement.measure() -> Placement {
  rect = document.element("div#page").get_bounding_client_rect()
  canvas = document.element("canvas#desk").get_bounding_client_rect()
  Placement {
    corner: vec2(F32(rect.left - canvas.left), F32(rect.top - canvas.top)),
    cells_per_pixel: page_size.x / F32(max(rect.width, 1.0)),
  }
}

pub fn Placement.to_cells(self, on_canvas: Vec2) -> Vec2 {
  (on_canvas - @corner) * @cells_per_pixel
}

pub fn Placement.room(self, canvas: HTMLCanvasElement, time: F32) -> Room {
  size =
    vec2(F32(max(canvas.client_width, 1)), F32(max(canvas.client_height, 1))) * @cells_per_pixel
  Room {
    camera: Camera2d { top_left: @to_cells(Vec2.zero()), size },
    pixel: size.x / F32(max(canvas.width, 1)),
    time,
  }
}
