// The outside of the dinosaur. Its body is drawn around the middle of its belly, facing left.
import ./geometry { Point, at, direction }
import ./paint { Pen, disc, line, oval, placed, polygon, shape }

const skin = "#f4a659"
const shade = "#dd8744"
const pale = "#fcd9a0"
const crest = "#d9604a"
const ink = "#40251f"

// From the middle of the head to where food goes in.
pub const mouth_offset = at(-78.0, 24.0)

pub type Mood = calm | pleased | queasy

pub data Pose {
  head: Point,
  gaze: Point,
  mood: Mood = :calm,
  // From 0 for shut to 1 for wide open.
  jaw: F64 = 0.0,
  // Where a lump is in the neck, from 0 at the head to 1 at the shoulder.
  gulp: F64? = none,
}

pub fn draw_body(pen: Pen, mood: Mood, time: F64) {
  oval(pen, "#1d3a2a30", at(10.0, 232.0), 300.0, 22.0)
  wag = if mood == :pleased { 0.07 * (time * 7.0).sin() } else { 0.03 * (time * 1.2).sin() }
  for x in [-95.0, 195.0] { placed(pen, at(x, 222.0), () => leg(pen, shade)) }
  placed(pen, at(220.0, 20.0), () => tail(pen), tilt: wag)

  swell = 2.5 * (time * 1.6).sin()
  for index in 0..9 {
    angle = -2.02 + F64(index) * 0.19
    edge = at(284.0 * angle.cos(), (172.0 + swell) * angle.sin())
    disc(pen, crest, edge, 24.0 - 2.0 * F64((index - 3).abs()))
  }

  oval(pen, skin, at(0.0, 0.0), 288.0, 176.0 + swell)
  shape(pen, skin, "M-250-100Q-290-60-290 10C-290 140-180 178 0 178S288 130 288 0z")
  for x in [-165.0, 125.0] { placed(pen, at(x, 232.0), () => leg(pen, skin)) }
  for (x, y, size) in [
    (-40.0, -156.0, 13.0), (10.0, -160.0, 8.0), (62.0, -153.0, 12.0), (112.0, -147.0, 7.0),
  ] {
    oval(pen, shade, at(x, y - swell), size * 1.4, size * 0.7, tilt: x / 500.0)
  }
}

fn tail(pen: Pen) {
  shape(pen, skin, "M0-110C60-60 130-50 138-170q6-22 14 2C178-20 100 80-20 90z")
  for (x, y, size) in [(98.0, -42.0, 10.0), (126.0, -72.0, 7.0), (142.0, -108.0, 4.5)] {
    disc(pen, shade, at(x, y), size)
  }
}

fn leg(pen: Pen, color: Str) {
  shape(pen, color, "M-52-140Q-34-70-42-14Q-46 0-30 0H30Q44 0 40-16Q36-70 58-140z")
  for x in [-30.0, -9.0, 12.0] { shape(pen, pale, "M{x - 9.0} 0a9 12 0 0 1 18 0z") }
}

// The neck stretches to wherever the head is. `share` goes from 0 at the head to 1 at the shoulder.
fn neck_point(head: Point, body: Point, share: F64) -> Point {
  shoulder = body.plus(at(-198.0, -8.0))
  nape = head.plus(at(14.0, 4.0))
  reach = ((shoulder.x - nape.x - 120.0) / 200.0).clamp(0.0, 1.0)
  first_bend = nape.plus(at(36.0 + 110.0 * reach, 60.0 - 90.0 * reach))
  second_bend = shoulder.plus(at(-30.0 - 40.0 * reach, -110.0))
  middle = first_bend.toward(second_bend, share)
  start = nape.toward(first_bend, share).toward(middle, share)
  start.toward(middle.toward(second_bend.toward(shoulder, share), share), share)
}

pub fn draw_neck(pen: Pen, pose: Pose, body: Point) {
  var back = List<Point>(), throat = List<Point>()
  for step in 0..=40 {
    share = F64(step) / 40.0
    center = neck_point(pose.head, body, share)
    ahead = neck_point(pose.head, body, share + 0.01).minus(center)
    radius = 29.0 + 12.0 * share + 44.0 * share * share * share + lump(pose.gulp, share)
    side = at(ahead.y, -ahead.x).times(radius / max(ahead.length(), 0.001))
    back.push(center.plus(side))
    throat.push(center.minus(side))
    if step % 4 == 2 and 4 < step < 24 {
      disc(pen, crest, center.plus(side.times(0.94)), 9.0 + 6.0 * share)
    }
  }

  polygon(pen, skin, back + throat.reversed())
}

fn lump(gulp: F64?, share: F64) -> F64 {
  distance = ((gulp else return 0.0) - share) / 0.11
  17.0 * (-distance * distance).exp()
}

pub fn draw_head(pen: Pen, pose: Pose, time: F64) {
  placed(pen, pose.head, () => {
    if pose.jaw > 0.0 {
      polygon(pen, "#8c3140", [
        at(8.0, 14.0),
        at(-76.0, 18.0),
        at(-66.0, 24.0 + 40.0 * pose.jaw),
        at(0.0, 34.0),
      ])
    }

    placed(
      pen,
      at(8.0, 20.0),
      () => shape(pen, pale, "M8-4L-88 0Q-88 20-56 23Q-10 28 8 8z"),
      tilt: -0.5 * pose.jaw,
    )
    shape(
      pen,
      skin,
      "M-84 25Q-104 22-100-2Q-96-24-52-26Q-36-54-2-52Q46-48 46 0Q44 30 14 34Q4 22-20 25z",
    )
    oval(pen, ink, at(-80.0, -8.0), 4.5, 3.0, tilt: -0.5)
    oval(pen, if pose.mood == :queasy { "#a9c46c" } else { "#f2836b" }, at(14.0, 8.0), 14.0, 9.0)
    lips = if pose.mood == :queasy {
      "M-86 25H-44q7-7 14 0t14 0t12 5"
    } else {
      "M-86 25Q-30 31-8 17"
    }

    if pose.jaw == 0.0 { line(pen, ink, 3.0, lips) }
    placed(pen, at(-12.0, -18.0), () => eye(pen, pose, time))
  })
}

fn eye(pen: Pen, pose: Pose, time: F64) {
  if pose.mood == :pleased { return line(pen, ink, 4.0, "M-11 4q11-16 22 0") }
  is_blinking = (time * 1.4).sin() > 0.996
  if is_blinking { return line(pen, ink, 3.5, "M-12 0q12 8 24 0") }

  oval(pen, "#fffdf5", at(0.0, 0.0), 14.0, 16.0)
  sight = pose.gaze.minus(pose.head)
  pupil = sight.times(5.0 / max(sight.length(), 1.0))
  disc(pen, ink, pupil, 8.0)
  disc(pen, "#ffffff", pupil.plus(at(-2.5, -3.0)), 2.6)
  if pose.mood == :queasy { shape(pen, shade, "M-15-5A15 15 0 0 1 15 0z") }
}
