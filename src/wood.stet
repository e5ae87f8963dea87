// How the stock behaves, as one solid strip or as a stack of equal layers that's glued on the form.
import ./inches { Distance }
import ./job { Stock }

// One layer is the solid strip.
pub type Layers = Int where 1 <= it <= 1_000_000_000_000

// A rough figure for oak that's hot from the steam box, about a quarter of green white oak's.
pub const assumed_modulus = 300_000

// The solid strip is always allowed, even if it's thinner than any layer that the shop would cut.
pub fn most_layers(stock: Stock) -> Layers {
  claim result == 1 or result * stock.thinnest_layer <= stock.thickness
  claim (result + 1) * stock.thinnest_layer > stock.thickness

  max(stock.thickness / stock.thinnest_layer, 1)
}

// The smallest inside radius that the innermost layer survives. A bend's strain goes by thickness
// over radius, so a layer that's a third as thick bends to a third of the radius.
pub fn least_radius(stock: Stock, layers: Layers) -> Distance {
  claim (result - 1) * layers < stock.tightest_radius <= result * layers

  stock.tightest_radius.ceil_div(layers)
}

// The inside radius that strains a solid strip as `radius` does these layers, rounded down to a
// thousandth of an inch. It's in millionths, and may be past the largest `Distance`.
pub fn like_solid_radius(stock: Stock, layers: Layers, radius: Distance) -> i128 {
  claim result % 1000 == 0
  claim if radius >= 0 {
    2 * result + stock.thickness
      <= layers * (2 * radius + stock.thickness)
      < 2 * (result + 1000) + stock.thickness
  }

  twice = i128(layers) * i128(2 * radius + stock.thickness) - i128(stock.thickness)
  twice / 2000 * 1000
}

// The bending stiffness (EI) in lb in², while the layers can still slide on each other.
pub fn stiffness(stock: Stock, layers: Layers) -> F64 {
  layer = inches.to_float(stock.thickness) / F64(layers)
  modulus = F64(stock.modulus else assumed_modulus)
  F64(layers) * modulus * inches.to_float(stock.width) * layer.powi(3) / 12.0
}
