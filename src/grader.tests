test "both ends and any gap go to rejects, and bands that touch share a boundary" {
  bands: List<Band?> = [
    Band { from: 80, below: 90 },
    Band { from: 90, below: 100 },
    none,
    Band { from: 101, below: 120 },
  ]

  expect settings(bands) == [
    Setting { from: none, below: 80, outlet: :rejects },
    Setting { from: 80, below: 90, outlet: :size(0) },
    Setting { from: 90, below: 100, outlet: :size(1) },
    Setting { from: 100, below: 101, outlet: :rejects },
    Setting { from: 101, below: 120, outlet: :size(3) },
    Setting { from: 120, below: none, outlet: :rejects },
  ]
}

test "with no size packed, everything is rejected" {
  expect settings([none]) == [Setting { from: none, below: none, outlet: :rejects }]
}
