import test_tabs { becomes_true, css, role, wait }
import ./listener { Ear, figures, open_page, pitches_heard }

with test_tabs

test "the map waits in silence, and Play starts the road" with Speaker = Ear {} {
  set_time_limit(120s)
  tab = open_page()
  wait(1s)
  expect tab.color_at(css("canvas"), 640.0, 300.0).a == 255
  expect pitches_heard().is_empty()
  tab.click("Play")
  wait(1s)
  expect pitches_heard().starts_with([62, 62, 64, 66])
}

test "Pause stops the notes, and Play takes up the tune at the next one" with Speaker = Ear {} {
  set_time_limit(120s)
  tab = open_page()
  tab.click("Play")

  // The notes are due at about 0, 0.4 and 0.6 seconds, and reach the speaker 0.15 before that.
  wait(400ms)
  tab.click("Pause")
  wait(2s)
  expect pitches_heard() == [62, 62]
  tab.click("Play")
  wait(1s)
  expect pitches_heard().starts_with([62, 62, 64, 66, 69])
}

test "the slider sets the volume" with Speaker = Ear {} {
  tab = open_page()
  tab.type("Volume", "25")
  wait(250ms)
  expect Speaker.keep_time.calls.last()?.args.levels.volume == 0.25
}

test "left alone, it plays the whole road, and then the hands fold it" with Speaker = Ear {} {
  set_time_limit(120s)
  tab = open_page()
  tab.click("Play")
  expect tab.texts(role(:status)) == ["First, the road."]
  expect figures(tab) == ["0 folds", "32 beats", "44 notes"]
  expect becomes_true(15s, () => figures(tab) == ["1 fold", "16 beats", "44 notes"])
  expect tab.texts(role(:status)) == ["Sideways. Half the tune runs backwards over the rest."]
  expect tab.count(css("figure circle")) == 44
}

test "on a phone, with the browser's own audio, it tells the whole story" {
  set_time_limit(10m)
  tab = open_page()
  tab.resize(360, 740)
  tab.click("Play")
  for words in [
    "Top to bottom", "A gust!", "river", "A gust!", "railway", "chord", "corner", "Flat again",
  ] {
    expect becomes_true(60s, () => tab.has_text(role(:status), words))
    expect not tab.overflows_horizontally(css("html"))
  }

  expect becomes_true(20s, () => tab.is_visible("Map No. 2"))
}

test "it stands up to being poked at random" {
  set_time_limit(5m)
  open_page().run_random_steps(40)
}

test "README.md's first map goes as it says" with Speaker = Ear {} {
  set_time_limit(5m)
  tab = open_page(address: "/?map=314")
  for (key, shown, address) in [
    ("p", "0 folds, 32 beats, 40 notes", "/?map=314"),
    ("left", "1 fold, 16 beats, 40 notes", "/?map=314&folds=l32"),
    ("r", "1 fold, 16 beats, 56 notes", "/?map=314&voices=2&folds=l32"),
    ("o", "0 folds, 32 beats, 56 notes", "/?map=314&voices=2"),
  ] {
    tab.press(key)
    wait(2s)
    expect figures(tab).join(", ") == shown and tab.address() == address and tab.is_visible("Pause")
  }
}
