import ./helpers { tested }

fn oak(thickness: inches.Length = 1_000_000) -> Stock {
  Stock {
    width: 2_000_000,
    thickness,
    tightest_radius: 10_000_000,
    thinnest_layer: 100_000,
    pieces: tested([(11_500_000, 15_500_000)]),
  }
}

test "layers are counted exactly" {
  expect most_layers(oak(300_000)) == 3
  expect most_layers(oak(299_999)) == 2
  expect most_layers(oak(50_000)) == 1
}

test "thinner layers bend tighter, and the limit is never rounded down" {
  expect least_radius(oak(), 1) == 10_000_000
  expect least_radius(oak(), 3) == 3_333_334
  expect least_radius(oak(), 1_000_000_000) == 1
}

test "a solid strip is strained like layers at a wider radius, which is rounded down" {
  expect like_solid_radius(oak(625_000), 1, 14_186_000) == 14_186_000
  expect like_solid_radius(oak(625_000), 2, 20_000_000) == 40_312_000
}

test "loose layers are easier to bend" {
  expect stiffness(oak(), 1) == 50_000.0
  expect stiffness(oak(), 2) == 12_500.0
  expect stiffness(Stock { ..oak(500_000), modulus: 1_200_000 }, 1) == 25_000.0
}
