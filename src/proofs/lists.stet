// Facts about sorted lists of numbers, which stand for days and for times.
part of pattern

spec fn is_ascending(numbers: [Int]) -> Bool {
  every b in 0..numbers.size {
    every a in 0..b { numbers[a] < numbers[b] }
  }
}

// Whether these are just the numbers in `from..to` that pass the test, in order.
spec fn is_listing(numbers: [Int], from: Int, to: Int, passes: fn(Int) -> Bool) -> Bool {
  is_ascending(numbers)
    and every n in numbers { from <= n < to and passes(n) }
    and every n in from..to {
      if passes(n) { numbers.has(n) }
    }
}

proof fn listing_size(numbers: [Int], from: Int, to: Int, passes: fn(Int) -> Bool) {
  require is_listing(numbers, from, to, passes)
  claim numbers.size == range_list(from, to).count(passes)
  decreases to - from

  if from < to {
    if passes(to - 1) {
      prove numbers[numbers.size - 1] == to - 1
      listing_size(numbers[..numbers.size - 1], from, to - 1, passes)
    } else {
      listing_size(numbers, from, to - 1, passes)
    }
  }
}

// An item's index is how many numbers pass before it.
proof fn listing_index(numbers: [Int], from: Int, to: Int, passes: fn(Int) -> Bool, at: Int) {
  require is_listing(numbers, from, to, passes), 0 <= at < numbers.size
  claim at == range_list(from, numbers[at]).count(passes)

  listing_size(numbers[..at], from, numbers[at], passes)
}

// Every two-digit number in this base that has one of `highs` and then one of `lows`.
spec fn combined(highs: [Int], lows: [Int], base: Int) -> [Int] {
  opaque

  decreases highs.size
  claim result.size == highs.size * lows.size

  last = highs.last() else return []
  combined(highs[..highs.size - 1], lows, base) + lows.map(low => last * base + low)
}

proof fn combined_at(highs: [Int], lows: [Int], base: Int, at: Int) {
  require 0 <= at < highs.size * lows.size
  claim lows.size > 0 and at / lows.size < highs.size
  claim combined(highs, lows, base)[at] == highs[at / lows.size] * base + lows[at % lows.size]
  decreases highs.size

  if at < (highs.size - 1) * lows.size { combined_at(highs[..highs.size - 1], lows, base, at) }
}

proof fn combined_members(highs: [Int], lows: [Int], base: Int, n: Int) {
  require base > 0, every low in lows { 0 <= low < base }
  claim combined(highs, lows, base).has(n)
    == (highs.has(n.floor_div(base)) and lows.has(n.floor_mod(base)))
  decreases highs.size

  if highs.last() is some(last) { combined_members(highs[..highs.size - 1], lows, base, n) }
}

proof fn combined_ascends(highs: [Int], lows: [Int], base: Int) {
  require base > 0, every low in lows { 0 <= low < base }
  require is_ascending(highs), is_ascending(lows)
  claim is_ascending(combined(highs, lows, base))
  decreases highs.size

  if highs.last() is some(last) {
    spec earlier = highs[..highs.size - 1]
    combined_ascends(earlier, lows, base)
  }
}
