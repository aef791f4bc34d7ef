import random
import ../geometry { nearest, point_of, squared_distance }
import ../helpers { OtherCentres, nudged }

// How much further the rival is, with both distances rounded outward to whole steps.
fn whole_gap(point: Point, own: Point, rival: Point) -> Int {
  to_own = Int(squared_distance(point, own))
  rounded_up = if to_own == 0 { 0 } else { (to_own - 1).isqrt() + 1 }
  Int(squared_distance(point, rival)).isqrt() - rounded_up
}

fn expect_true_survey(syllable: Syllable, centres: [Point]) {
  corner: Syllable = [syllable[0] & 240, syllable[1] & 240, syllable[2] & 240, syllable[3] & 240]
  var contenders: List<u8> = [99], points: List<Point> = [point_of(syllable)]
  survey = Surveyor.of(centres).survey(corner, edit contenders)
  expect contenders.has(survey.anchor) and contenders.all(label => label < centres.size)
  for i in 0..16 {
    var other = copy corner
    for f in 0..4 { other[f] += u8(15 * ((i >> f) & 1)) }
    points.push(point_of(other))
  }

  for point in points {
    expect contenders.has(nearest(point, centres))
    for label, centre in centres {
      if contenders.has(u8(label)) { continue }
      anchor = centres[survey.anchor]
      expect squared_distance(point, centre) >= squared_distance(point, anchor)
      expect survey.margin == 0 or whole_gap(point, anchor, centre) >= survey.margin
    }
  }
}

test "a survey holds for any centres" (syllable: Syllable, first: Point, rest: OtherCentres) {
  expect_true_survey(syllable, [first] + rest)
}

test "a survey holds for centres that crowd around the cell" (syllable: Syllable, seed: Int) {
  var rng = random.new(seed)
  stride = [1, 64, 320][rng.below(3)]
  centres = List.filled_by(rng.between(1, 40), _ => nudged(point_of(syllable), 9, edit rng, stride))
  expect_true_survey(syllable, centres)
}

test "a centre that can only tie contends if its label is lower" {
  (inside, outside) = (point_of([10, 0, 0, 0]), point_of([20, 0, 0, 0]))
  var contenders = List<u8>()
  _ = Surveyor.of([outside, inside]).survey([0; 4], edit contenders)
  expect contenders == [0, 1]
  expect Surveyor.of([inside, outside, inside]).survey([0; 4], edit contenders).margin == 0
  expect contenders == [0]
}

test "a distant centre leaves a wide margin" {
  var contenders = List<u8>()
  survey = Surveyor.of([point_of([255; 4]), point_of([0; 4])]).survey([0; 4], edit contenders)
  expect contenders == [1] and survey.margin > 400 * steps_per_unit
}

// The furthest corner alone would allow a margin of 4.
test "a margin allows for rounding the distance of a syllable beside the furthest corner" {
  anchor: Point = [60, 0, 0, 0]
  rival: Point = [1870, 0, 0, 0]
  var contenders = List<u8>()
  expect whole_gap(point_of([15, 14, 15, 15]), anchor, rival) == 3
  expect Surveyor.of([anchor, rival]).survey([0; 4], edit contenders).margin == 3
}
