// The board as a machine. It's given a picture, turns its flaps toward that, and draws them.
// Nothing else reaches the screen, apart from the casing and the flaps' own glow.
import browser
import gpu
import graphics { Fragment, Frame, Grid, Texture }
import shading { Rgb, Vec2, black, exp, floor, fract, noise, rgb, smoothstep, transparent, vec2 }
import ./board { columns, lines }
import ./face { Face }
import ./flap { Flap }
import ./framing { board_size }
import ./palette
import ./picture { Picture }

pub type Display { flaps: Grid<Flap>, wanted: gpu.Buffer<Face> }
  // A new picture only reaches the flaps as they turn.
  claim every method except [turn_flaps] { identical(@flaps, old @flaps) }

pub fn Display.new(picture: Picture) -> Display {
  Display {
    flaps: Grid.filled(columns, lines, Flap { from: palette.blank, to: palette.blank }),
    wanted: gpu.Buffer.of(picture.faces),
  }
}

pub fn Display.show(edit self, picture: Picture) { @wanted = gpu.Buffer.of(picture.faces) }

// No two hinges are equally stiff, so tiles that start together fall out of step.
pub fn Display.turn_flaps(edit self, seconds: F32) {
  @flaps.cells.each((index, edit tile) => {
    tile.turn_toward(@wanted.items()[index], seconds * (0.85 + 0.4 * shading.random(index)))
  })
}

pub fn Display.draw(self, canvas: HTMLCanvasElement) {
  claim before draw_flaps(flaps, _) { identical(flaps, @flaps) }

  draw_flaps(@flaps, canvas)
}

// Waits until the GPU has drawn all that it was asked to. It works in order, so any read will do.
pub fn Display.catch_up(self) { _ = await @flaps.cells.count(flap => flap.turn < 1).read() }

// This isn't given the picture, so it can't show a face that no flap has turned to.
fn draw_flaps(flaps: Grid<Flap>, canvas: HTMLCanvasElement) {
  var frame = Frame.new(canvas)
  camera = framing.camera(vec2(F32(canvas.client_width), F32(canvas.client_height)))
  pixel_size = camera.size / vec2(F32(frame.width), F32(frame.height))

  lamps = frame.render_to_texture(columns, lines, transparent, (edit pass) => {
    pass.fill(pixel => shine(flaps.at(pixel.column(), pixel.row()).mean_color()))
  })

  halo = blur(edit frame, lamps, 0.6)
  haze = blur(edit frame, halo, 3)

  frame.render_to_screen(black, (edit pass) => {
    pass.camera = camera
    pass.fill(pixel => {
      place = pixel.position_2d()
      near = pixel.sample(halo, place / board_size).rgb()
      far = pixel.sample(haze, place / board_size).rgb()
      outside = distance_outside(place)
      if outside > 0 { return develop(casing(place, outside, far)) }

      color = tile_color(flaps, place, pixel_size)
      lit = (color * (near * 0.8 + 1) + near * 0.035) * flap.relief(place, pixel_size)
      develop(lit + near * 0.03 + far * 0.022)
    })
  })
}

// Warm colors are lit from within, and snow only gives back a little.
fn shine(color: Rgb) -> Rgb { color * (0.15 + max(max(color.r, color.g) - color.b, 0)) }

fn blur(edit frame: Frame, source: Texture, stride: F32) -> Texture {
  across = blur_along(edit frame, source, vec2(stride, 0) / board_size)
  blur_along(edit frame, across, vec2(0, stride) / board_size)
}

fn blur_along(edit frame: Frame, source: Texture, stride: Vec2) -> Texture {
  frame.render_to_texture(columns, lines, transparent, (edit pass) => pass.fill(pixel => {
    var sum = black, weights: F32 = 0
    for offset in -6..=6 {
      weight = exp(F32(offset * offset) / -16)
      sum += pixel.sample(source, pixel.uv + stride * F32(offset)).rgb() * weight
      weights += weight
    }

    sum / weights
  }))
}

// Each tile has faded by its own amount.
fn tile_color(flaps: Grid<Flap>, place: Vec2, pixel_size: Vec2) -> Rgb {
  (x, y) = (place.x.to_int_clamped(0, columns - 1), place.y.to_int_clamped(0, lines - 1))
  fading = 0.88 + 0.24 * shading.random(x * lines + y)
  flaps.at(x, y).color_at(place.map(fract), pixel_size) * fading
}

// How far a place is from the tiles, which is 0 among them.
fn distance_outside(place: Vec2) -> F32 {
  ((place - board_size / 2).abs() - board_size / 2).max(Vec2.zero()).length()
}

// An iron frame with a brass lip, on a wall that catches the board's light.
fn casing(place: Vec2, outside: F32, glow: Rgb) -> Rgb {
  from_above = 1.2 - 0.8 * smoothstep(0, board_size.y, place.y)
  brass = rgb(0.16, 0.095, 0.03) * (glow * 8 + 0.3 + noise(place * 0.06) * 0.7)
  iron = rgb(0.011, 0.014, 0.018) * from_above + glow * 0.03
  wall = rgb(0.002, 0.003, 0.006) + rgb(0.012, 0.007, 0.003) * exp(-outside / 25)
  shaded_wall = wall * smoothstep(1.5, 6, outside)
  brass.mix(iron, smoothstep(0.45, 0.65, outside)).mix(shaded_wall, smoothstep(2.3, 2.5, outside))
}

// Lets bright colors roll off gently, where a screen would clip them.
fn develop(light: Rgb) -> Rgb { light.map(amount => shading.tanh(amount * 1.5) * 1.08) }
