fn range(low: Pace, high: Pace) -> Range { Range { low, high } }

test evidence {
  :too_wet, 100              => range(101, slowest_pace)
  :just_right, 100           => range(51, 100)
  :too_dry, 100              => range(1, 50)
  :fully_dry, 100            => range(1, 100)
  :too_dry, 0                => range(1, 1)
  :too_wet, 9 * slowest_pace => range(slowest_pace, slowest_pace)
}

test "a piece's own reports outweigh those on similar pieces" {
  expect for_piece(unknown, range(100, 300)) == range(100, 300)
  expect for_piece(range(200, 900), range(100, 300)) == range(200, 300)
  expect for_piece(range(400, 900), range(100, 300)) == range(400, 600)
  expect for_piece(range(1, 90), range(100, 300)) == range(60, 90)
}

test "a report moves the range of similar pieces halfway, or stretches it a step" {
  similar = range(100, 300)
  expect similar.taught_by(evidence(:too_wet, 199), slowest_pace) == range(150, 300)
  expect similar.taught_by(evidence(:just_right, 160), slowest_pace) == range(100, 230)
  expect similar.taught_by(evidence(:too_wet, 9_999), slowest_pace) == range(100, 375)
  expect similar.taught_by(evidence(:too_dry, 0), slowest_pace) == range(80, 300)
}

test "a limit holds the low end back, but neither lowers it nor holds the high end" {
  similar = range(100, 300)
  expect similar.taught_by(evidence(:too_wet, 199), limit: 120) == range(120, 300)
  expect similar.taught_by(evidence(:too_wet, 199), limit: 50) == similar
  expect similar.taught_by(evidence(:just_right, 280), limit: 50) == range(100, 290)
  expect similar.taught_by(evidence(:too_wet, 9_999), limit: 50) == range(100, 375)
}

test "true reports never rule out the true pace" (pace: Pace, looks: List<Pace>) {
  var own = unknown
  for dried in looks.filter(dried => 2 <= dried < slowest_pace) {
    finding: Finding = if dried < pace {
      :too_wet
    } else if dried < 2 * pace {
      :just_right
    } else {
      :too_dry
    }

    own = own.with_report(evidence(finding, dried))
  }

  expect own.has(pace)
}
