// For tests that count how often something comes up.

// Whether a count is within four standard deviations of what its chance gives.
pub fn is_near(count: Int, tries: Int, chance: F64) -> Bool {
  expected = F64(tries) * chance
  (F64(count) - expected).abs() <= 4.0 * (expected * (1.0 - chance)).sqrt() + 1e-6
}
