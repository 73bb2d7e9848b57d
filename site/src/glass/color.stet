// The colors of glass, and of light that has come through several panes of it.
import ./geometry { direction, middle_of }

// The hue is in degrees, and the others are percentages. They're measured as in OKLCH, so that a
// green and a blue that are equally deep in a pile look equally dark.
pub data Color { hue: F64, saturation: F64, lightness: F64 }

// Dark olive is mud, so as glass deepens its hue runs away from olive, one way round or the other,
// toward violet.
const olive = 108.0
const violet = 305.0

pub fn tint(hue: F64, saturation: F64, lightness: F64) -> Color {
  Color { hue, saturation, lightness }
}

pub fn Color.lighter(self, amount: F64) -> Color {
  Color { ..self, lightness: @lightness + amount }
}

pub fn Color.toward_white(self, share: F64) -> Color {
  tint(@hue, @saturation * (1.0 - share), @lightness + (100.0 - @lightness) * share)
}

pub fn Color.css(self, opacity: F64 = 1.0) -> Text {
  chroma = @lightness * @saturation / 100.0
  "oklch({@lightness.round()}% {chroma.round()}% {@hue.round()} / {(opacity * 100.0).round()}%)"
}

// The color of a pile that's `depth` layers thick, and has these panes uppermost.
pub fn seen_through(panes: [Color], depth: Int) -> Color {
  doublings = F64(depth).log2()
  mean = middle_of(panes.map(pane => direction(pane.hue.to_radians())))
  hue = (mean.y.atan2(mean.x).to_degrees() - olive).floor_mod(360.0) + olive

  // Warm hues run faster, or they'd be caught in brown.
  kept = if hue > violet { 0.76 } else { 0.88 }
  Color {
    hue: violet + (hue - violet) * kept.pow(doublings),
    saturation: min(panes.sum(pane => pane.saturation) / F64(panes.size) + 19.0 * doublings, 100.0),
    lightness: panes.sum(pane => pane.lightness) / F64(panes.size) / (1.0 + 0.2 * doublings),
  }
}
