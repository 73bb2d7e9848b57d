// The kinds of country on a map, and the signs and names that are painted on its glass.
import random { Rng }
import ./color { Color, tint }
import ./geometry { Point, point }

// A sign is some strokes, parted by spaces. Each pair of digits is a point on a grid of 9 by 9.
pub table Terrain | color: Color            | sign: Str {
  meadow          | tint(128.0, 41.0, 84.0) | "3225 4246 5265 1272"
  forest          | tint(160.0, 46.0, 72.0) | "4042 123525486555721242"
  lake            | tint(232.0, 41.0, 75.0) | "0516253645566576 1223324352637283"
  wheat           | tint(88.0, 39.0, 87.0)  | "4048 254365 274567"
  heath           | tint(358.0, 36.0, 77.0) | "4043 432546654342 2142"
  peaks           | tint(292.0, 31.0, 76.0) | "0137536581 253445"
  orchard         | tint(58.0, 43.0, 80.0)  | "4043 332426375766645333"
}

// Most of the country is green and gold.
pub const common_terrains: List<Terrain> = Terrain.all.list() + [:meadow, :forest, :wheat, :lake]

pub const town_sign = "1014284434301070734434"

const name_starts = [
  "Crease", "Flap", "Gust", "Pleat", "Tuck", "Rumple", "Dither", "Muddle", "Squall",
]

const name_ends = ["wick", "ford", "bury", "ton", " End", "ham", " Magna", "by", "thorpe"]

pub fn strokes_of(sign: Str, center: Point) -> List<List<Point>> {
  sign.words().list().map(stroke => {
    stroke.bytes.chunks(2).list().map(pair => center + point(offset(pair[0]), offset(pair[1])))
  })
}

fn offset(digit: u8) -> F64 { F64(Int(digit) - '4') * 2.6 }

// No two of these start alike or end alike.
pub fn town_names(edit rng: Rng) -> List<Text> {
  starts = rng.sample(name_starts, name_starts.size)
  ends = rng.sample(name_ends, name_ends.size)
  List.filled_by(starts.size, i => "{starts[i]}{ends[i]}")
}
