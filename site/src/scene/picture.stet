// Puts the whole picture together.
import ./backdrop { Sky }
import ./dinosaur { Pose }
import ./layout { Fit }
import ./paint { Pen, placed }

// `time` is in seconds, and drives whatever moves by itself.
pub fn draw(pen: Pen, fit: Fit, sky: Sky, time: F64) {
  stage = fit.stage
  pose = Pose { head: stage.resting_head(), gaze: stage.crown().center }
  backdrop.draw(pen, sky, stage, fit.visible(), time)
  placed(pen, stage.body(), () => dinosaur.draw_body(pen, pose.mood, time))
  dinosaur.draw_neck(pen, pose, stage.body())
  dinosaur.draw_head(pen, pose, time)
}
