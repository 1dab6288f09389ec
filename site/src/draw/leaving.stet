// A page that has been torn off. It swings from its last corner, lifts, and is whisked away.
import shading { Quad, Rgba, Vec2, direction, noise, sin, vec2 }
import ./pad { page_size }
import ./room { Room, shadow_slant }
import ./shapes { box, coverage, over_shadow }

const seconds_to_leave: F32 = 1.1

// `progress` runs from 0.0 to 1.0.
pub data Flight { progress: F32 = 0.0 }

pub fn Flight.advance(edit self, seconds: F32) { @progress += seconds / seconds_to_leave }

pub fn Flight.is_over(self) -> Bool { @progress >= 1 }

fn Flight.angle(self) -> F32 { @progress * @progress * 0.9 }

// Where its top left corner is.
fn Flight.corner(self) -> Vec2 { vec2(-1500, 1100) * @progress.powi(3) }

pub fn Flight.quad(self) -> Quad {
  Quad.rectangle(
    @corner() + (page_size / 2).rotate(direction(@angle())),
    page_size + 260.0,
    @angle(),
  )
}

// The place on the page that's seen at this place in the scene. The page ripples as it goes.
pub fn Flight.on_page(self, at: Vec2) -> Vec2 {
  flat = (at - @corner()).rotate(direction(-@angle()))
  flat + vec2(0, sin(flat.x * 0.009 - @progress * 7.0) * @progress * 22.0)
}

fn outline(on_page: Vec2) -> F32 {
  torn_edge = 4.0 + noise(vec2(on_page.x * 0.02, 3)) * 9.0 + noise(vec2(on_page.x * 0.3, 7)) * 2.5
  box(on_page, vec2(0, torn_edge), page_size, 2)
}

// `face` is the page's own color at `@on_page(at)`.
pub fn Flight.color_at(self, at: Vec2, face: shading.Rgb, scene: Room) -> Rgba {
  on_page = @on_page(at)
  lift = min(@progress * 160.0, 60.0)
  ripple = 1.0 + sin(on_page.x * 0.009 - @progress * 7.0 + 1.5) * @progress * 0.3
  shadow = coverage(outline(@on_page(at - shadow_slant * lift)), 1.0 + lift * 0.6) * 0.5
  over_shadow(face * scene.light(at) * ripple, coverage(outline(on_page), scene.pixel), shadow)
}
