// Numbers of the form a + bφ, where φ is the golden ratio. Every tile's center has coordinates of
// this form, so they can be worked out and compared with no rounding.

pub data Golden { ones: Int = 0, phis: Int = 0 }

pub fn Golden.plus(self, other: Golden) -> Golden {
  Golden { ones: @ones + other.ones, phis: @phis + other.phis }
}

pub fn Golden.negated(self) -> Golden { Golden { ones: -@ones, phis: -@phis } }

// The result has the same form because φ² = 1 + φ.
pub fn Golden.times_phi(self) -> Golden { Golden { ones: @phis, phis: @ones + @phis } }

// These are the two parts of the product of two such numbers.
pub spec fn product_ones(a: Golden, b: Golden) -> Int { a.ones * b.ones + a.phis * b.phis }

pub spec fn product_phis(a: Golden, b: Golden) -> Int {
  a.ones * b.phis + a.phis * b.ones + a.phis * b.phis
}

expect Golden { phis: 1 }.times_phi() == Golden { ones: 1, phis: 1 }
