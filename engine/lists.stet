// What claims say about lists of numbers.

// Each is larger than the one before it, so none is listed twice.
pub spec fn is_ascending(numbers: [Int]) -> Bool {
  every i in 1..numbers.size { numbers[i - 1] < numbers[i] }
}
