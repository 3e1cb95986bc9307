// These try the two facts that `is_fused` assumes.
fn try_case(case: MulAdd) -> F64 {
  tested claim case.is_exact_if_whole() and case.rounds_to_nearest()

  case.a.mul_add(case.b, case.c)
}

test "a multiply-add of whole numbers is exact, even if the product alone is too large" (
  a: i32,
  b: i32,
  sum: i32,
) {
  product = Int(a) * b
  c = (sum - product) / 1024 * 1024
  expect try_case(MulAdd { a: F64(a), b: F64(b), c: F64(c) }).to_int() == product + c
}

test "a multiply-add near the rounder gives the nearest whole number" (tax: i32, pick: u16) {
  for parts in [Int(pick) % one, 1, 4999, 5000, 5001, 9999] {
    for sum in [
      rounding_base,
      rounding_base + 1,
      rounding_base - (3 << 49),
      rounding_base + (3 << 49),
    ] {
      near = i32(units.rounded(i128(tax) * parts))
      case = MulAdd { a: F64(tax), b: F64(parts) * per_one, c: F64(sum), near }
      expect try_case(case).to_int() == sum + near
    }
  }
}

test "the assumed facts hold of any floats" (case: MulAdd) {
  expect try_case(case).bits() == case.b.mul_add(case.a, case.c).bits()
}
