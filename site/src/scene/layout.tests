test "a laptop gets the wide stage and a phone the tall one, each centered" {
  expect fit_to(1400.0, 680.0) == Fit { stage: :wide, scale: 1.0, corner: at(100.0, 0.0) }
  expect fit_to(300.0, 600.0) == Fit { stage: :tall, scale: 0.5, corner: at(0.0, 50.0) }
  expect fit_to(300.0, 600.0).visible().top() == -100.0
}
