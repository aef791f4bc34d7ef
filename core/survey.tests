import random
import ./geometry { max_coordinate, nearest, point_of, squared_distance }

fn distance(a: Point, b: Point) -> F64 { F64(squared_distance(a, b)).sqrt() }

fn expect_true_survey(syllable: Syllable, centres: [Point]) {
  corner: Syllable = [syllable[0] & 240, syllable[1] & 240, syllable[2] & 240, syllable[3] & 240]
  var contenders: List<u8> = [99], points: List<Point> = [point_of(syllable)]
  survey = Surveyor.of(centres).survey(corner, edit contenders)
  expect contenders.has(survey.anchor) and contenders.all(label => label < centres.size)
  for i in 0..16 {
    var other = copy corner
    for f in 0..4 { other[f] += u8(15 * ((i >> f) & 1)) }
    points.push(point_of(other))
  }

  for point in points {
    expect contenders.has(nearest(point, centres))
    for label, centre in centres {
      further = distance(point, centre) - distance(point, centres[survey.anchor])
      expect contenders.has(u8(label)) or further >= F64(survey.margin)
    }
  }
}

type OtherCentres = List<Point> where it.size < 256

test "a survey holds for any centres" (syllable: Syllable, first: Point, rest: OtherCentres) {
  expect_true_survey(syllable, [first] + rest)
}

test "a survey holds for centres that crowd around the cell" (syllable: Syllable, seed: Int) {
  var rng = random.new(seed)
  step = [1, 64, 320][rng.below(3)]
  centres = List.filled_by(rng.between(1, 40), _ => {
    var centre = point_of(syllable)
    for edit steps in centre {
      steps = i16((Int(steps) + step * rng.between(-9, 9)).clamp(0, max_coordinate))
    }

    centre
  })

  expect_true_survey(syllable, centres)
}

test "a centre that can only tie contends if its label is lower" {
  (inside, outside) = (point_of([10, 0, 0, 0]), point_of([20, 0, 0, 0]))
  var contenders = List<u8>()
  _ = Surveyor.of([outside, inside]).survey([0; 4], edit contenders)
  expect contenders == [0, 1]
  expect Surveyor.of([inside, outside, inside]).survey([0; 4], edit contenders).margin == 0
  expect contenders == [0]
}

test "a distant centre leaves a wide margin" {
  var contenders = List<u8>()
  survey = Surveyor.of([point_of([255; 4]), point_of([0; 4])]).survey([0; 4], edit contenders)
  expect contenders == [1] and survey.margin > 400 * steps_per_unit
}
