test radius_at_worst {
  10_000_000, 10_000_000             => 10_000_000
  10_000_000, 7_500_000              => 6_562_500
  1_000_000_000_000, 250_000_000_000 => 156_250_000_000
  10_000_000, -5                     => -5
}
