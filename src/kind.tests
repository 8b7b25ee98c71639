// A store rule goes through this list, so it wouldn't cover a kind that was left out.
test "every kind is listed, and no two share a key" {
  kind = Kind { step: each(Step.all), clay: each(Clay.all), band: each(Band.all) }
  expect all_kinds.filter(other => other.has_key(kind.key())) == [kind]
}

test "kinds keep the keys that they've been saved under" {
  keys = [
    (Step.trimming, Clay.earthenware, 4),
    (:trimming, :stoneware, 5),
    (:firing, :porcelain, 11),
  ].map(((step, clay, thickness)) => Kind { step, clay, band: band_of(thickness) }.key())

  expect keys == [
    ("trimming", "earthenware", "thin"),
    ("trimming", "stoneware", "medium"),
    ("firing", "porcelain", "thick"),
  ]
}
