// The landscape behind the dinosaur.
import browser
import ../rules/meals { Meal }
import ../rules/sitting { Outing }
import ./geometry { Box, Point, at, scatter }
import ./layout { Stage }
import ./paint { Pen, disc, line, oval, placed, polygon, shape }

pub table Sky | high: Str | low: Str  | sun: Str  | cloud: Str  | far: Str  | near: Str | ground: Str {
  morning     | "#8fd3e0" | "#fdf3cf" | "#fff8dc" | "#ffffffc0" | "#a6cfc4" | "#7fbc8e" | "#a3cc6f"
  noon        | "#5db4ee" | "#d3f1f6" | "#fff3a6" | "#ffffffdd" | "#8db9d6" | "#66ae86" | "#8fc463"
  dusk        | "#6a63b0" | "#ffc49b" | "#ffe2a8" | "#ffd9d080" | "#a580ab" | "#5d8384" | "#749a62"
  night       | "#131a42" | "#46559a" | "#f3f0d8" | "#8f9bd633" | "#323f7a" | "#274f62" | "#366a5c"
}

const meals_to_a_sky = 3

// The day goes by as the meals do, and a new one dawns after Midnight Feast.
pub fn sky_for(outing: Outing) -> Sky {
  :meal(meal) = outing else return :noon
  Sky.all[Int(meal) / meals_to_a_sky % Sky.all.size]
}

pub fn draw(pen: Pen, sky: Sky, stage: Stage, visible: Box, time: F64) {
  air = pen.create_linear_gradient(0, visible.top(), 0, stage.horizon)
  air.add_color_stop(0, sky.high)
  air.add_color_stop(1, sky.low)
  pen.fill_style = air
  pen.fill_rect(visible.left(), visible.top(), visible.width, visible.height)

  if sky == :night { stars(pen, stage, visible, time) }
  sun = at(stage.width - 70.0, stage.horizon - if sky == :dusk { 230.0 } else { 420.0 })
  placed(pen, sun, () => disc(pen, sky.sun, at(0.0, 0.0), 70.0), opacity: 0.2)
  disc(pen, sky.sun, sun, 42.0)
  for index in 0..5 { cloud(pen, sky, index, visible, time) }

  volcano(pen, sky, at(stage.width * 0.39, stage.horizon), time)
  hills(pen, sky.far, visible, stage.horizon - 70.0, 46.0, 130.0)
  hills(pen, sky.near, visible, stage.horizon - 12.0, 24.0, 95.0)
  hills(pen, sky.ground, visible, stage.horizon + 40.0, 8.0, 210.0)
  for index in 0..26 { fern(pen, sky, index, stage, visible, time) }
}

fn stars(pen: Pen, stage: Stage, visible: Box, time: F64) {
  for index in 0..70 {
    x = visible.left() + scatter(index) * visible.width
    y = visible.top() + scatter(index + 100) * (stage.horizon - visible.top())
    disc(pen, "#fffbe6", at(x, y), 1.3 + 0.7 * (time * 1.5 + F64(index)).sin())
  }
}

fn cloud(pen: Pen, sky: Sky, index: Int, visible: Box, time: F64) {
  drift = F64(index) / 5.0 + time * (0.002 + 0.003 * scatter(index))
  x = visible.left() - 150.0 + (drift - drift.floor()) * (visible.width + 300.0)
  outline = "M-80 20a22 22 0 0 1 8-43a34 34 0 0 1 62-16a28 28 0 0 1 50 12a24 24 0 0 1 24 47z"
  origin = at(x, 50.0 + 260.0 * scatter(index + 7))
  placed(pen, origin, () => shape(pen, sky.cloud, outline), scale: 0.6 + 0.6 * scatter(index + 3))
}

fn volcano(pen: Pen, sky: Sky, foot: Point, time: F64) {
  placed(pen, foot, () => {
    for puff in 0..4 {
      rise = time * 0.06 + F64(puff) / 4.0
      age = rise - rise.floor()
      center = at(age * age * 50.0, -185.0 - age * 100.0)
      placed(
        pen,
        center,
        () => disc(pen, sky.cloud, at(0.0, 0.0), 14.0 + age * 22.0),
        opacity: 1.0 - age,
      )
    }

    shape(pen, sky.far, "M-190 0Q-70-80-30-190q15 10 30 4t30-4Q70-80 190 0z")
  })
}

fn hills(pen: Pen, color: Str, visible: Box, level: F64, height: F64, length: F64) {
  bottom = visible.top() + visible.height
  var corners: List<Point> = [
    at(visible.left() + visible.width, bottom),
    at(visible.left(), bottom),
  ]
  for step in 0..=80 {
    x = visible.left() + visible.width * F64(step) / 80.0
    corners.push(
      at(x, level + height * ((x / length).sin() + 0.4 * (x / length * 2.3).cos()) / 1.4)
    )
  }

  polygon(pen, color, corners)
}

fn fern(pen: Pen, sky: Sky, index: Int, stage: Stage, visible: Box, time: F64) {
  top = stage.horizon + 65.0
  depth = scatter(index + 40)
  x = visible.left() + (F64(index) + scatter(index)) / 26.0 * visible.width
  root = at(x, top + depth * (visible.top() + visible.height - top))
  fronds = "M0 0q-2-12-13-17M0 0q-1-14-4-24M0 0q2-13 8-21M0 0q6-8 15-9"
  sway = 0.08 * (time * 1.3 + F64(index)).sin()
  placed(pen, root, () => line(pen, sky.near, 3.5, fronds), scale: 0.7 + depth * 0.5, tilt: sway)
}
