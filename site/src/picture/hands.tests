import ../rules/folding { whole_table }
import ./camera { Camera }
import ./pose { flap_during }

test "the right hand carries its edge across to the left one, which holds still" {
  var show = Show(1)
  while show.act is :play(_) { show.advance() }
  camera = Camera(rect_of(whole_table), point(1280.0, 600.0))
  before = Pose { camera, flap: flap_during(show.act, 0.0) }
  after = Pose { camera, flap: flap_during(show.act, 1.0) }
  expect wanted(:low, show, 0.0, before) == wanted(:low, show, 1.0, after)
  expect wanted(:high, show, 0.0, before).tip.x > 1100.0
  expect wanted(:high, show, 1.0, after).tip.x < 180.0
}
