// The colors of glass, and of light that has come through several panes of it.
import ./geometry { direction, middle_of }

// The hue is in degrees, and the others are percentages.
pub data Color { hue: F64, saturation: F64, lightness: F64 }

// Dark olive is mud, so as glass deepens its hue runs away from olive, one way round or the other,
// toward violet.
const olive = 75.0
const violet = 285.0

pub fn hsl(hue: F64, saturation: F64, lightness: F64) -> Color {
  Color { hue, saturation, lightness }
}

pub fn Color.lighter(self, amount: F64) -> Color {
  Color { ..self, lightness: @lightness + amount }
}

pub fn Color.css(self, opacity: F64 = 1.0) -> Text {
  "hsl({@hue.round()} {@saturation.round()}% {@lightness.round()}% / {(opacity * 100.0).round()}%)"
}

// The color of a pile that's `depth` layers thick, and has these panes uppermost.
pub fn seen_through(panes: [Color], depth: Int) -> Color {
  doublings = F64(depth).log2()
  mean = middle_of(panes.map(pane => direction(pane.hue.to_radians())))
  hue = (mean.y.atan2(mean.x).to_degrees() - olive).floor_mod(360.0) + olive
  Color {
    hue: violet + (hue - violet) * 0.86.pow(doublings),
    saturation: min(panes.sum(pane => pane.saturation) / F64(panes.size) + 9.0 * doublings, 96.0),
    lightness: panes.sum(pane => pane.lightness) / F64(panes.size) * 0.86.pow(doublings),
  }
}
