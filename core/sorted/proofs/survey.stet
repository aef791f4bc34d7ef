part of survey

spec fn centre_in(row: CentreRow, k: Int) -> Point {
  require 0 <= k < lanes

  [row[0][k], row[1][k], row[2][k], row[3][k]]
}

spec fn is_middle(middle: Point, corner: Syllable) -> Bool {
  every f in 0..feature_count { middle[f] == 64 * corner[f] + half_width }
}

// No syllable of the cell gives the anchor a smaller lead than this.
spec fn lead(middle: Point, anchor: Point, rival: Point) -> Int {
  opaque

  apart = Int(rival[0] - anchor[0]).abs()
    + Int(rival[1] - anchor[1]).abs()
    + Int(rival[2] - anchor[2]).abs()
    + Int(rival[3] - anchor[3]).abs()
  pythagoras(middle, rival) - pythagoras(middle, anchor) - 2 * half_width * apart
}

spec fn trails(middle: Point, centres: [Point], anchor: Int, rival: Int, least: Int) -> Bool {
  0 <= anchor < centres.size
    and 0 <= rival < centres.size
    and lead(middle, centres[anchor], centres[rival]) >= max(least, Int(rival <= anchor))
}

proof fn lead_in_one_feature(at: Int, middle: Int, anchor: Int, rival: Int) {
  require -half_width <= at - middle <= half_width
  claim square(at - rival) - square(at - anchor)
    >= square(middle - rival) - square(middle - anchor) - 2 * half_width * (rival - anchor).abs()
}

proof fn lead_is_least(
  syllable: Syllable,
  corner: Syllable,
  middle: Point,
  anchor: Point,
  rival: Point,
) {
  require is_in_cell(syllable, corner), is_middle(middle, corner)
  claim squared(syllable, rival) - squared(syllable, anchor) >= lead(middle, anchor, rival)

  lead_in_one_feature(64 * syllable[0], middle[0], anchor[0], rival[0])
  lead_in_one_feature(64 * syllable[1], middle[1], anchor[1], rival[1])
  lead_in_one_feature(64 * syllable[2], middle[2], anchor[2], rival[2])
  lead_in_one_feature(64 * syllable[3], middle[3], anchor[3], rival[3])
}

proof fn reach_in_one_feature(at: Int, middle: Int, centre: Int) {
  require -half_width <= at - middle <= half_width
  claim square(at - centre) <= square((middle - centre).abs() + half_width)
}

proof fn reach_is_furthest(syllable: Syllable, corner: Syllable, middle: Point, centre: Point) {
  require is_in_cell(syllable, corner), is_middle(middle, corner)
  claim squared(syllable, centre)
    <= square(Int(middle[0] - centre[0]).abs() + half_width)
      + square(Int(middle[1] - centre[1]).abs() + half_width)
      + square(Int(middle[2] - centre[2]).abs() + half_width)
      + square(Int(middle[3] - centre[3]).abs() + half_width)

  reach_in_one_feature(64 * syllable[0], middle[0], centre[0])
  reach_in_one_feature(64 * syllable[1], middle[1], centre[1])
  reach_in_one_feature(64 * syllable[2], middle[2], centre[2])
  reach_in_one_feature(64 * syllable[3], middle[3], centre[3])
}

// A lead that's worth a step more than the margin at the furthest distance is worth the margin at
// any nearer one, even once that's rounded up.
proof fn lead_is_worth(own: Int, furthest: Int, upper: Int, least: Int, margin: Int) {
  require 0 <= own <= furthest <= upper * upper, upper >= 0, margin > 0
  require square(upper + 1 + margin) <= furthest + least
  claim square(root_up(own) + margin) <= own + least
}

proof fn trailing_rules_out(
  survey: Survey,
  corner: Syllable,
  centres: [Point],
  rival: Int,
  least: i32,
) {
  require least >= 0, trails(middle_of(corner), centres, survey.anchor, rival, least)
  require survey.margin == margin_for(least, squared_reach(corner, centres[survey.anchor]))
  claim survey.rules_out(rival, corner, centres)

  anchor = centres[survey.anchor]
  furthest = squared_reach(corner, anchor)
  prove every syllable: Syllable {
    if is_in_cell(syllable, corner) {
      beats(syllable, centres, survey.anchor, rival)
        and (survey.margin == 0 or gap(syllable, anchor, centres[rival]) >= survey.margin)
    }
  } by {
    lead_is_least(syllable, corner, middle_of(corner), anchor, centres[rival])
    if survey.margin > 0 {
      own = squared(syllable, anchor)
      lead_is_worth(own, furthest, upper_bound(furthest), least, survey.margin)
      root_is_at_least(squared(syllable, centres[rival]), root_up(own) + survey.margin)
    }
  }
}
