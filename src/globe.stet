// The picture of the globe, with its seasons, blooms, winds and flocks.
//
// It's a hemisphere in which distances from the center are true, so that the stops near the poles
// aren't squeezed together.
import math { pi, tau }
import shading { Rgb, rgb }
import extra/tui { Color, Frame, Style }
import ./atlas { Place, Stop }
import ./calendar { Day, year_days }
import ./flock { Flock }
import ./ink
import ./world { World }

// A point on the disk, whose radius is 1. North is up.
data Point { x: F64, y: F64 }

fn project(place: Place) -> Point {
  (latitude, longitude) = (place.latitude.to_radians(), place.longitude.to_radians())
  (east, north) = (latitude.cos() * longitude.sin(), latitude.sin())
  arc = east.hypot(north).atan2(latitude.cos() * longitude.cos())
  bearing = north.atan2(east)
  Point { x: arc / (pi / 2.0) * bearing.cos(), y: arc / (pi / 2.0) * bearing.sin() }
}

// Returns none for a point off the disk.
fn unproject(point: Point) -> Place? {
  radius = point.x.hypot(point.y)
  if radius > 1.0 { return none }
  (arc, bearing) = (radius * pi / 2.0, point.y.atan2(point.x))
  Place {
    latitude: (arc.sin() * bearing.sin()).asin().to_degrees(),
    longitude: (arc.sin() * bearing.cos()).atan2(arc.cos()).to_degrees(),
  }
}

// From 1 at the northern midsummer to -1 at the southern one.
fn season(day: Day) -> F64 { (tau * F64(day - 170) / F64(year_days)).cos() }

type Surface = space | sea | land | ice
data Pixel { surface: Surface, color: Rgb }

// A bloom's glow on the sea. Its strength is from 0 to 1.
data Glow { center: Point, strength: F64 }

fn blend(from: Rgb, to: Rgb, amount: F64) -> Rgb {
  share = F32(amount.clamp(0.0, 1.0))
  rgb(
    shading.mix(from.r, to.r, share),
    shading.mix(from.g, to.g, share),
    shading.mix(from.b, to.b, share),
  )
}

const space_color = rgb(10.0, 14.0, 26.0)

fn pixel_at(point: Point, world: World, glows: [Glow]) -> Pixel {
  place = unproject(point) else return Pixel { surface: :space, color: space_color }
  summer = season(world.date.day) * place.latitude / 90.0
  is_land = world.atlas.is_land(place)
  ice_edge = 72.0 + 13.0 * summer - if is_land { 12.0 } else { 0.0 }
  var pixel = if place.latitude.abs() > ice_edge {
    Pixel { surface: :ice, color: rgb(200.0, 218.0, 232.0) }
  } else if is_land {
    dryness = 1.0 - (place.latitude.abs() - 24.0).abs() / 18.0
    Pixel { surface: :land, color: blend(rgb(84.0, 108.0, 70.0), rgb(164.0, 142.0, 92.0), dryness) }
  } else {
    Pixel {
      surface: :sea,
      color: blend(rgb(20.0, 58.0, 112.0), rgb(36.0, 164.0, 124.0), glow_at(point, glows)),
    }
  }

  // The winter pole lies in the dark, and the rim is shaded to make the disk look round.
  rim = (point.x * point.x + point.y * point.y).powi(3)
  pixel.color = blend(pixel.color, space_color, 0.75 * max(-summer, 0.0) + 0.25 * rim)
  pixel
}

fn glow_at(point: Point, glows: [Glow]) -> F64 {
  reach = 0.2
  var total = 0.0
  for glow in glows {
    nearness = 1.0 - (point.x - glow.center.x).hypot(point.y - glow.center.y) / reach
    total += glow.strength * max(nearness, 0.0) * 1.5
  }

  total
}

// Colors go in steps, so that a cell isn't sent to the terminal again for a change too small to
// see.
fn cell_color(color: Rgb) -> Color {
  channels = [color.r, color.g, color.b].map(level => u8(level.to_int_clamped(0, 255) / 4 * 4 + 2))
  :rgb(channels[0], channels[1], channels[2])
}

// A frame, and the color behind each of its cells.
type Picture { frame: Frame, backgrounds: List<Color> }

fn Picture.cell_of(self, point: Point) -> (Int, Int) {
  (
    ((1.0 + point.x) / 2.0 * F64(@frame.columns)).floor().to_int_clamped(0, @frame.columns - 1),
    ((1.0 - point.y) / 2.0 * F64(@frame.rows)).floor().to_int_clamped(0, @frame.rows - 1),
  )
}

// Draws one character over the globe.
fn Picture.mark(edit self, column: Int, row: Int, glyph: Str, color: Color) {
  @frame.put(column, row, glyph, ink.style(color, @backgrounds[row * @frame.columns + column]))
}

// Each cell has two pixels. Only land, ice and the rim are drawn with blocks, so a terminal with no
// colors still shows a map.
fn paint_surface(columns: Int, rows: Int, world: World) -> Picture {
  glows = Stop.all.map(stop => Glow {
    center: project(world.atlas.place(stop)),
    strength: max(F64(world.shoals[Int(stop)].catch_rate() - 210) / 380.0, 0.0),
  })

  var picture = Picture { frame: Frame.new((columns, rows)), backgrounds: [] }
  for row in 0..rows {
    for column in 0..columns {
      x = F64(2 * column + 1) / F64(columns) - 1.0
      top = pixel_at(Point { x, y: 1.0 - (F64(2 * row) + 0.5) / F64(rows) }, world, glows)
      bottom = pixel_at(Point { x, y: 1.0 - (F64(2 * row) + 1.5) / F64(rows) }, world, glows)
      mixed = cell_color(blend(top.color, bottom.color, 0.5))
      picture.backgrounds.push(mixed)
      (glyph, color, background) = if top.surface == bottom.surface {
        (if top.surface is :land | :ice { "█" } else { " " }, mixed, mixed)
      } else if Int(top.surface) > Int(bottom.surface) {
        ("▀", cell_color(top.color), cell_color(bottom.color))
      } else {
        ("▄", cell_color(bottom.color), cell_color(top.color))
      }

      picture.frame.put(column, row, glyph, ink.style(color, background))
    }
  }

  picture
}

pub fn draw(edit frame: Frame, world: World, selected: Stop) {
  var picture = paint_surface(frame.columns, frame.rows, world)
  for stop in Stop.all { draw_wind(edit picture, world, stop) }
  for stop in Stop.all { draw_resting(edit picture, world, stop) }
  for flock in world.flocks { draw_flight(edit picture, world, flock) }
  for stop in Stop.all { draw_stop(edit picture, world, stop, stop == selected) }
  frame = picture.frame
}

// A strong wind is an arrow on the landward side of its stop.
fn draw_wind(edit picture: Picture, world: World, stop: Stop) {
  northward = world.wind.tailwind(stop, :north)
  if northward.abs() < 8 { return }
  (column, row) = picture.cell_of(project(world.atlas.place(stop)))
  side = if stop.coast < 0 { -2 } else { 2 }
  picture.mark(column + side, row, if northward > 0 { "↑" } else { "↓" }, :rgb(130, 176, 220))
}

fn draw_flight(edit picture: Picture, world: World, flock: Flock) {
  :flying(leg) = flock.activity else return
  if flock.birds == 0 { return }
  from = project(world.atlas.place(leg.from))
  to = project(world.atlas.place(leg.prospect.stop))
  done = F64(leg.flown) / F64(world.atlas.distance(leg.from, leg.prospect.stop))

  // Each flock bows its course by its own amount, so that they don't hide each other.
  bow = 0.018 * F64(flock.lag) * (pi * done).sin()
  (column, row) = picture.cell_of(Point {
    x: from.x + (to.x - from.x) * done + bow,
    y: from.y + (to.y - from.y) * done,
  })

  picture.mark(column, row, ink.arrow(leg.heading), ink.condition(flock))
}

// The flocks that rest at a stop are one to three birds on its seaward side.
fn draw_resting(edit picture: Picture, world: World, stop: Stop) {
  resting = world.flocks.filter(
    flock => flock.birds > 0 and flock.activity is :resting(stay) and stay.stop == stop
  )
  thinnest = resting.min_by(flock => flock.fat) else return
  (column, row) = picture.cell_of(project(world.atlas.place(stop)))
  seaward = if stop.coast < 0 { 1 } else { -1 }
  for step in 1..=resting.size.ceil_div(4) {
    picture.mark(column + step * seaward, row, "v", ink.condition(thinnest))
  }
}

fn draw_stop(edit picture: Picture, world: World, stop: Stop, is_selected: Bool) {
  (column, row) = picture.cell_of(project(world.atlas.place(stop)))
  initial = stop.title.first_bytes(1)
  is_protected = world.reserves.covers(stop)
  if is_selected or is_protected {
    color = if is_protected { ink.gold } else { ink.white }
    picture.frame.put(column, row, initial, Style {
      color,
      background: ink.night,
      bold: true,
      reverse: true,
      underline: is_selected,
    })
  } else {
    picture.mark(column, row, initial, ink.white)
  }
}
