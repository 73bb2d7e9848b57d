import test_tabs { BoundingBox, BrowserTab, becomes_true, css, open_blank_tab, role, wait }
import ./listener { Ear, figures, open_page, pitches_heard }

with test_tabs

test "the map waits in silence, and Play starts the road" with Speaker = Ear {} {
  set_time_limit(120s)
  tab = open_page()
  wait(1s)
  expect tab.color_at(css("canvas"), 640.0, 300.0).a == 255
  expect pitches_heard().is_empty()
  tab.click("Play")
  wait(1s)
  expect pitches_heard().starts_with([62, 62, 64, 66])
}

test "Pause stops the notes, and Play takes up the tune at the next one" with Speaker = Ear {} {
  set_time_limit(120s)
  tab = open_page()
  tab.click("Play")

  // The notes are due at about 0, 0.4 and 0.6 seconds, and reach the speaker 0.15 before that.
  wait(400ms)
  tab.click("Pause")
  wait(2s)
  expect pitches_heard() == [62, 62]
  tab.click("Play")
  wait(1s)
  expect pitches_heard().starts_with([62, 62, 64, 66, 69])
}

test "the slider sets the volume" with Speaker = Ear {} {
  tab = open_page()
  tab.type("Volume", "25")
  wait(250ms)
  expect Speaker.keep_time.calls.last()?.args.levels.volume == 0.25
}

test "left alone, it plays the whole road, and then the hands fold it" with Speaker = Ear {} {
  set_time_limit(120s)
  tab = open_page()
  tab.click("Play")
  expect tab.texts(role(:status)) == ["First, the road."]
  expect figures(tab) == ["0 folds", "32 beats", "44 notes"]
  expect becomes_true(15s, () => figures(tab) == ["1 fold", "16 beats", "44 notes"])
  expect tab.texts(role(:status)) == ["Sideways. Half the tune runs backwards over the rest."]
  expect tab.count(css("figure circle")) == 44
}

test "on a phone, with the browser's own audio, it tells the whole story" {
  set_time_limit(10m)
  tab = open_page()
  tab.resize(360, 740)
  tab.click("Play")
  for words in [
    "Top to bottom", "A gust!", "river", "A gust!", "railway", "chord", "corner", "Flat again",
  ] {
    expect becomes_true(60s, () => tab.has_text(role(:status), words))
    expect not tab.overflows_horizontally(css("html"))
  }

  expect becomes_true(20s, () => tab.is_visible("Map No. 2"))
}

test "it stands up to being poked at random" {
  set_time_limit(5m)
  open_page().run_random_steps(40)
}

test "every control is in view on a phone either way up, and on a tablet" {
  set_time_limit(120s)
  (width, height) = each((390, 740), (667, 375), (844, 390), (768, 1024), (1024, 768))
  tab = open_page()
  tab.resize(width, height)
  canvas = tab.bounding_box(css("canvas"))

  // Draw brings out more controls, which mustn't move the map.
  tab.press("d")
  expect tab.bounding_box(css("canvas")) == canvas
  for box in tab.bounding_boxes(css("button, input")) {
    expect box.x >= 0.0 and box.x + box.width <= F64(width) and box.y + box.height <= F64(height)
  }
}

fn overlap(a: BoundingBox, b: BoundingBox) -> Bool {
  a.x < b.x + b.width and b.x < a.x + a.width and a.y < b.y + b.height and b.y < a.y + a.height
}

test "the switches can be seen and pressed on any screen, with Draw on or off, and cover nothing" {
  set_time_limit(5m)
  (width, height) = each((390, 800), (800, 390), (360, 740), (667, 375), (900, 700))
  tab = open_page()
  tab.resize(width, height)
  for is_on in [true, false] {
    for label in ["River", "Railway"] {
      tab.click(label)
      expect tab.is_checked(label) == is_on
    }

    boxes = tab.bounding_boxes(css("canvas, button, label, .volume, figcaption, [role=status]"))
    for box in boxes {
      expect box.x >= 0.0 and box.x + box.width <= F64(width)
      expect box.y >= 0.0 and box.y + box.height <= F64(height)
    }

    for switch in tab.bounding_boxes(css("label[class^=voice]")) {
      expect boxes.count(box => overlap(box, switch)) == 1
    }

    tab.click("Draw")
  }
}

fn open_on_a_screen(width: Int, height: Int) -> BrowserTab {
  tab = open_blank_tab()
  tab.resize(width, height)
  tab.visit("/?map=314")
  tab.set_frame_rate(8)
  tab
}

fn are_in_view(tab: BrowserTab, selector: Str, width: Int, height: Int) -> Bool {
  tab.bounding_boxes(css(selector)).all(box => {
    box.x >= 0.0
      and box.y >= 0.0
      and box.x + box.width <= F64(width)
      and box.y + box.height <= F64(height)
  })
}

test "a small phone on its side opens unscrolled, with the map, Play and both switches in view" {
  set_time_limit(120s)
  (width, height) = each((568, 320), (640, 280), (640, 360))
  tab = open_on_a_screen(width, height)
  for _ in 0..2 {
    wait(250ms)
    expect tab.bounding_box(css("main")).y == 0.0
    expect are_in_view(tab, "canvas, .primary, label[class^=voice]", width, height)
    tab.click("Draw")
  }
}

test "on a small phone held upright, the fold buttons have the same margin on both sides" {
  set_time_limit(120s)
  tab = open_on_a_screen(320, 568)
  for box in tab.bounding_boxes(css("button")) { expect box.x > 0.0 and box.x + box.width < 320.0 }
  for row in tab.bounding_boxes(css(".folds div")) {
    expect row.x.is_near(320.0 - row.x - row.width, 0.5)
  }
}

// These sizes lie on both sides of each place where the layout changes.
test "on a phone of any size, either way up, the map and every control are in view, and apart" {
  set_time_limit(10m)
  (widths, heights): (List<Int>, List<Int>) = each(
    ([560, 568, 600, 640, 641, 667, 736, 737, 896, 897], [280, 320, 352, 353, 400, 480]),
    ([320, 340, 352, 353, 390, 432, 433], [568, 640, 800]),
  )
  tab = open_page(address: "/?map=9999&voices=3&folds=l32d10l16")
  if each(false, true) { tab.click("Draw") }
  for width in widths {
    for height in heights {
      tab.resize(width, height)
      expect are_in_view(tab, "main", width, height)
      canvas = tab.bounding_box(css("canvas"))
      expect canvas.height >= 120.0
      boxes = tab.bounding_boxes(css("button, label, .volume, figcaption span"))
      for box in boxes {
        expect box.x >= 8.0 and box.x + box.width <= F64(width) - 8.0
        expect boxes.count(other => overlap(box, other)) == 1 and not overlap(box, canvas)
      }
    }
  }
}
