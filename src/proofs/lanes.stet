// Lemmas that say which number a block stands for after each operation.
part of lanes

pub proof fn Group.adds(self, a: Block, b: Block, x: Int, y: Int) {
  require @holds(a, x), @holds(b, y)
  claim @holds(@add(a, b), x + y)

  prove every lane in 0..group_size { @add(a, b)[lane] == residue(x + y, @moduli[lane]) } by {
    residues.of_sum(x, y, @moduli[lane])
  }
}

pub proof fn Group.subtracts(self, a: Block, b: Block, x: Int, y: Int) {
  require @holds(a, x), @holds(b, y)
  claim @holds(@subtract(a, b), x - y)

  prove every lane in 0..group_size { @subtract(a, b)[lane] == residue(x - y, @moduli[lane]) } by {
    residues.of_difference(x, y, @moduli[lane])
  }
}

pub proof fn Group.multiplies(self, a: Block, b: Block, x: Int, y: Int) {
  require @holds(a, x) or (x <= max_modulus and every factor in a { factor == x }), @holds(b, y)
  claim @holds(@multiply(a, b), x * y)

  prove every lane in 0..group_size { @multiply(a, b)[lane] == residue(x * y, @moduli[lane]) } by {
    residues.of_product(x, a[lane], y, @moduli[lane])
  }
}

// The upper half of a 64-bit reciprocal is the 32-bit one.
proof fn high_half(modulus: u32, high: u32, low: u32) {
  require is_reciprocal(modulus, high, low)
  claim high == u32.max_value() / modulus
}
