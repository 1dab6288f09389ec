// The picture of the page. The rules run on the CPU, and the GPU keeps a copy of their cells.
import gpu
import graphics as g
import shading { Quad, Rgb, Vec2, exp, mix, modulo, noise, rgb, rgba, saturate, smoothstep, vec2 }
import ../play/clues
import ../play/region { Region }
import ../rules/desk { Desk }
import ../rules/grid { columns, rows }
import ../writing/handwriting { Style }
import ../writing/strokes { Bounds, Stroke }
import ./pad { page_size, paper_color }
import ./room { Room }
import ./shapes { capsule, coverage }

// A texel of `cells` has a height in its red and a coat in its green, each from 0.0 to 1.0. `ink`
// holds what's printed on the page.
pub type Picture { pub readonly cells: g.Texture, ink: g.Texture }

const sampler = g.Sampler { repeats: false, srgb: false, mipmaps: false }
const letterhead_color = rgb(0.36, 0.06, 0.05)

pub fn Picture.new(on: Desk, letterhead: Str) -> Picture {
  picture = Picture {
    cells: g.create_writable_texture(columns, rows, sampler: sampler),
    ink: g.create_texture_by_drawing(
      columns * 2,
      rows * 2,
      shading.transparent,
      (edit _) => {},
      format: :rgba8,
      sampler: g.Sampler { ..sampler, mipmaps: true },
    ),
  }

  picture.update(on, region.whole_page)
  picture.reprint(letterhead)
  picture
}

// Leaves nothing in ink but this letterhead.
pub fn Picture.reprint(self, letterhead: Str) {
  @ink.redraw(shading.transparent, (edit _) => {})
  @add_ink(centered(letterhead), letterhead_color, 0.8)
}

pub fn Picture.update(self, on: Desk, changed: Region) {
  (left, top, width) = (changed.first.x, changed.first.y, changed.width())
  packed = gpu.Buffer.of(List.filled_by(width * changed.height(), k => {
    cell = (top + k / width) * columns + left + k % width
    u32(on.heights[cell]) * 256 + u32(on.coats[cell])
  }))

  @cells.fill_part(left, top, width, changed.height(), (x, y) => {
    word = packed.items().get((y -% top) *% width +% x -% left) else return none
    rgba(F32(word >> 8) / 255.0, F32(word & 255) / 255.0, 0, 1)
  })
}

fn centered(letterhead: Str) -> List<Stroke> {
  style = Style { start: vec2(0, 52), scale: 1.15, slant: 0, tremor: 0 }
  printed = style.write(letterhead).flat_map(figure => figure.strokes)
  shift = vec2(page_size.x / 2 - Bounds.around(printed).center().x, 0)
  printed.map(stroke => stroke.map(point => point + shift))
}

data Segment { from: Vec2, to: Vec2 }

pub fn Picture.add_ink(self, lines: [Stroke], color: Rgb, radius: F32) {
  var segments = List<Segment>()
  for line in lines {
    for k, to in line { segments.push(Segment { from: line[max(k - 1, 0)], to }) }
  }

  if segments.is_empty() { return }
  @ink.redraw(none, (edit pass) => {
    pass.camera = shading.Camera2d { top_left: Vec2.zero(), size: page_size }
    pass.draw_quads(
      gpu.Buffer.of(segments),
      :alpha,
      segment => Quad.stroke(segment.from, segment.to + 0.01, radius + 1),
      (pixel, segment) => {
        color.with_alpha(
          coverage(capsule(pixel.position_2d(), segment.from, segment.to, radius, radius), 0.4)
        )
      },
    )
  })
}

fn Picture.height_at(self, at: Vec2) -> F32 { @cells.sample((at + 0.5) / page_size).r * 255.0 }

// From 0.0 to 1.0. A dent is narrow, so paper that's low all around a place has been crushed.
fn Picture.crushed_at(self, at: Vec2) -> F32 {
  var highest = @height_at(at)
  for corner in 0..4 {
    highest = max(highest, @height_at(at + shading.direction(F32(corner) * 1.571 + 0.6) * 5.0))
  }

  smoothstep(206, 170, highest)
}

// The color of the page at one of its own places, before it's lit.
pub fn Picture.color_at(self, at: Vec2, scene: Room) -> Rgb {
  coat = @cells.sample((at + 0.5) / page_size).g

  // A steep slope catches no more light than a fiber does, and only in patches, so that a bare dent
  // is no more than a hint.
  slope = @height_at(at + vec2(0.4, 0.6)) - @height_at(at - vec2(0.4, 0.6))
  relief = slope / (slope.abs() + 2.0)
  mottle = relief * 0.026 * smoothstep(0.35, 0.8, noise(at * 0.06)) + (noise(at * 0.7) - 0.5) * 0.06

  // Crushed paper stays dull and scarred, even when it's clean.
  crushed = @crushed_at(at)
  scar = crushed * (relief * 0.2 - 0.17)

  ink = @ink.sample(at / page_size, mip_level: max(shading.log2(scene.pixel * 1.2), 0.0))
  ruled = paper_color.mix(rgb(0.3, 0.5, 0.62), rule_lines(at, scene.pixel) * 0.3)
  bare = (ruled * (1.0 - ink.a * 0.96) + ink.rgb() * 0.96) * (1.0 + mottle + scar)
  bare.mix(graphite_color(at, crushed, relief), saturate(clues.tone(coat) * 1.02))
}

fn rule_lines(at: Vec2, pixel: F32) -> F32 {
  coverage((modulo(at.y, 34) - 2).abs() - 0.3, pixel) * smoothstep(60, 62, at.y)
}

// Graphite is a metallic gray, and shines where it has been pressed smooth.
fn graphite_color(at: Vec2, polish: F32, relief: F32) -> Rgb {
  glare = exp((at - vec2(260, 150)).length_squared() / -160000.0)
  rgb(0.024, 0.025, 0.03)
    + rgb(0.9, 0.95, 1.1) * (0.25 + glare) * mix(0.012, 0.06, polish) * (1.0 + relief)
}
