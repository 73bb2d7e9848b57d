// Draws a hand in a driving glove, and its sleeve, in the same leaded glass as the map.
import browser
import ../glass/color { tint }
import ../glass/geometry { Point, bezier, direction, point }
import ./hands { Hand, inward, length_in }
import ./ink { Pen, lead }

// A hand is drawn 100 units long, with its wrist at the origin and its fingers along the x axis.
// `fan` is how far a finger turns when the hand is spread.
table Finger | root: Point        | length: F64 | angle: F64 | fan: F64 {
  little     | point(46.0, 19.0)  | 36.0        | 0.06       | 0.55
  ring       | point(52.0, 7.0)   | 44.0        | 0.02       | 0.22
  middle     | point(54.0, -5.0)  | 47.0        | -0.01      | -0.05
  index      | point(51.0, -17.0) | 43.0        | -0.05      | -0.3
  thumb      | point(18.0, -17.0) | 42.0        | -0.7       | -0.45
}

const palm_panes = [
  [
    point(0.0, -17.0), point(24.0, -25.0), point(52.0, -24.0), point(57.0, -11.0),
    point(26.0, -2.0),
  ],
  [point(57.0, -11.0), point(58.0, 2.0), point(54.0, 14.0), point(47.0, 26.0), point(26.0, -2.0)],
  [point(47.0, 26.0), point(22.0, 25.0), point(0.0, 17.0), point(0.0, -17.0), point(26.0, -2.0)],
]

const cuff = [point(3.0, -20.0), point(3.0, 20.0), point(-15.0, 26.0), point(-15.0, -26.0)]

const glove = tint(72.0, 20.0, 89.0)
const sleeve_panes = 9

pub fn draw(pen: Pen, hand: Hand, viewport: Point) {
  length = length_in(viewport)
  forward = point(inward(hand.side) * hand.lift.cos(), -hand.lift.sin()) * length
  across = forward.quarter_turn() * inward(hand.side)
  wrist = hand.tip - forward
  draw_sleeve(pen, arm(hand, forward, viewport), length)

  pen.save()
  pen.transform(forward.x, forward.y, across.x, across.y, wrist.x, wrist.y)
  pen.scale(0.01, 0.01)
  for finger in Finger.all { draw_finger(pen, finger, hand.spread) }
  for i, corners in palm_panes {
    ink.pane(pen, corners, glove.lighter(4.0 - 5.0 * F64(i)).css(), 2.4)
  }

  ink.pane(pen, cuff, "#f4b942", 2.4)
  pen.restore()
}

// The arm is a rubber hose, from the cuff to a shoulder that's below the canvas.
fn arm(hand: Hand, forward: Point, viewport: Point) -> List<Point> {
  start = hand.tip - forward * 1.1
  corner = viewport.x * (0.5 - 0.52 * inward(hand.side))
  shoulder = point((corner + start.x) / 2.0, viewport.y + forward.length())
  elbow = point(corner, (start.y + shoulder.y) / 2.0).toward(shoulder, 0.6)
  List.filled_by(sleeve_panes + 1, i => {
    bezier(start, start - forward * 0.8, elbow, shoulder, F64(i) / F64(sleeve_panes))
  })
}

fn draw_sleeve(pen: Pen, spine: [Point], hand_length: F64) {
  ribs = List.filled_by(spine.size, i => {
    along = spine[min(i + 1, sleeve_panes)] - spine[max(i - 1, 0)]
    along.quarter_turn() * (hand_length * (0.22 + 0.014 * F64(i)) / along.length())
  })

  for i in 0..sleeve_panes {
    for half, sign in [1.0, -1.0] {
      corners = [
        spine[i],
        spine[i + 1],
        spine[i + 1] + ribs[i + 1] * sign,
        spine[i] + ribs[i] * sign,
      ]
      check = if (i + half) % 2 == 0 { "#1d6f78" } else { "#174a6b" }
      ink.pane(pen, corners, check, hand_length * 0.024)
    }
  }
}

fn draw_finger(pen: Pen, finger: Finger, spread: F64) {
  angle = finger.angle + finger.fan * spread
  knuckle = finger.root + direction(angle) * (finger.length * 0.5)
  end = knuckle + direction(angle - 0.45 * (1.0 - spread)) * (finger.length * 0.42)
  ink.trace_line(pen, [finger.root, knuckle, end])
  ink.stroke(pen, lead, 16.0)
  ink.stroke(pen, glove.lighter(F64(Int(finger) % 2) * 7.0 - 2.0).css(), 11.4)

  seam = direction(angle).quarter_turn() * 6.0
  ink.trace_line(pen, [knuckle - seam, knuckle + seam])
  ink.stroke(pen, lead, 1.5)
}
