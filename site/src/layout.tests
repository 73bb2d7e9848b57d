// Where things lie on each size of screen. The end of style.css says which rules each one gets.
import test_tabs { BoundingBox, css, open_blank_tab, wait }
import ./listener { open_page }

with test_tabs

fn is_in_view(box: BoundingBox, width: Int, height: Int, side_margin: F64 = 0.0) -> Bool {
  side_margin <= box.x
    and box.x + box.width <= F64(width) - side_margin
    and 0.0 <= box.y
    and box.y + box.height <= F64(height)
}

fn is_clear(box: BoundingBox, among: [BoundingBox]) -> Bool {
  among.count(other => box.overlaps(other)) == 1
}

const upright_phones = [(320, 568), (360, 740), (390, 740), (390, 800)].list()

const phones_on_their_sides =
  [(568, 320), (640, 280), (640, 360), (667, 375), (800, 390), (844, 390)].list()

const tablets = [(768, 1024), (900, 700), (1024, 768)].list()
const screens = upright_phones + phones_on_their_sides + tablets

test "the page opens with everything in view and the switches clear, and Draw doesn't move the map" {
  set_time_limit(10m)
  (width, height) = screens[each(0..screens.size)]
  tab = open_blank_tab()
  tab.resize(width, height)
  tab.visit("/?map=314")
  tab.set_frame_rate(8)
  canvas = tab.bounding_box(css("canvas"))
  for is_drawing in [false, true] {
    if is_drawing { tab.click("Draw") }
    wait(250ms)
    expect tab.bounding_box(css("main")).y == 0.0 and tab.bounding_box(css("canvas")) == canvas
    for label in ["River", "Railway"] {
      tab.click(label)
      expect tab.is_checked(label) == not is_drawing
    }

    boxes = tab.bounding_boxes(css("canvas, button, label, .volume, figcaption, [role=status]"))
    for box in boxes + tab.bounding_boxes(css("input")) { expect is_in_view(box, width, height) }
    for switch in tab.bounding_boxes(css("label[class^=voice]")) { expect is_clear(switch, boxes) }

    if upright_phones.has((width, height)) {
      for box in tab.bounding_boxes(css("button")) {
        expect is_in_view(box, width, height, side_margin: 8.0)
      }

      for row in tab.bounding_boxes(css(".folds div")) {
        expect row.x.is_near(F64(width) - row.x - row.width, 0.5)
      }
    }
  }
}

// These sizes lie on both sides of each place where a phone's layout changes.
test "on a phone of any size, either way up, the map and every control are in view, and apart" {
  set_time_limit(10m)
  (widths, heights): (List<Int>, List<Int>) = each(
    ([560, 568, 600, 640, 641, 667, 736, 737, 896, 897], [280, 320, 352, 353, 400, 480]),
    ([320, 340, 352, 353, 390, 432, 433], [568, 640, 800]),
  )
  tab = open_page(address: "/?map=9999&voices=3&folds=l32d10l16")
  if each(false, true) { tab.click("Draw") }
  for width in widths {
    for height in heights {
      tab.resize(width, height)
      expect is_in_view(tab.bounding_box(css("main")), width, height)
      canvas = tab.bounding_box(css("canvas"))
      expect canvas.height >= 120.0
      boxes = tab.bounding_boxes(css("button, label, .volume, figcaption span"))
      for box in boxes {
        expect is_in_view(box, width, height, side_margin: 8.0)
        expect is_clear(box, boxes) and not box.overlaps(canvas)
      }
    }
  }
}
