// Floats add, subtract and compare whole numbers exactly, if those aren't too large.

pub const max_exact = 1 << 50

pub proof fn are_exact(a: F64, b: F64, whole_a: Int, whole_b: Int) {
  require whole_a.abs() <= max_exact,
    whole_b.abs() <= max_exact,
    a == F64(whole_a),
    b == F64(whole_b)
  claim a + b == F64(whole_a + whole_b) and a - b == F64(whole_a - whole_b)
  claim (a <= b) == (whole_a <= whole_b) and (a < b) == (whole_a < whole_b)
  claim a.to_int() == whole_a and b.to_int() == whole_b

  conversions_add(whole_a, whole_b)
}

proof fn conversions_add(a: Int, b: Int) {
  require a.abs() <= max_exact, b.abs() <= max_exact
  claim F64(a) + F64(b) == F64(a + b) and F64(a) - F64(b) == F64(a - b)
}

pub proof fn times_one(a: F64, one: F64, whole: Int) {
  require whole.abs() <= max_exact, a == F64(whole), identical(one, 1.0)
  claim a * one == F64(whole) and one * a == F64(whole)
}
