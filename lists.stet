// Terms for claims about any list.

// The numbers are all under the limit, and are in order with no repeats.
pub spec fn ascends_below(numbers: [Size], limit: Int) -> Bool {
  every at, number in numbers {
    number < limit and every earlier in 0..at { numbers[earlier] < number }
  }
}
