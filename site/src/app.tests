import test_tabs { css, wait }
import ./listener { Ear, open_page, pitches_heard }

with test_tabs, Speaker = Ear {}

test "the map waits in silence, and Play starts the road" {
  tab = open_page()
  wait(1s)
  expect tab.color_at(css("canvas"), 640.0, 300.0).a == 255
  expect pitches_heard().is_empty()
  tab.click("Play")
  wait(1s)
  expect pitches_heard().starts_with([62, 62, 64, 66])
}

test "Pause stops the notes, and Play takes up the tune at the next one" {
  tab = open_page()
  tab.click("Play")

  // The notes are due at about 0, 0.4 and 0.6 seconds, and reach the speaker 0.15 before that.
  wait(400ms)
  tab.click("Pause")
  wait(2s)
  expect pitches_heard() == [62, 62]
  tab.click("Play")
  wait(1s)
  expect pitches_heard().starts_with([62, 62, 64, 66, 69])
}

test "the slider sets the volume" {
  tab = open_page()
  tab.type("Volume", "25")
  wait(250ms)
  expect Speaker.keep_time.calls.last()?.args.levels.volume == 0.25
}
