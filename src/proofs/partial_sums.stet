part of series

// How close the series is to the chance of a miss, if its terms are exact and it stops at t(k).

// t(k), with its sign, is term_top / term_bottom.
pub spec fn term_top(k: Int, count: Int, size: Int) -> Int {
  decreases k

  if k <= 0 {
    1
  } else {
    term_top(k - 1, count, size) * (k - 1 - count) * (size - k + 1)
  }
}

pub spec fn term_bottom(k: Int, total: Int) -> Int {
  decreases k

  if k <= 0 { 1 } else { term_bottom(k - 1, total) * k * (total - k + 1) }
}

// The sum as far as t(k) is sum_top / term_bottom.
pub spec fn sum_top(k: Int, count: Int, size: Int, total: Int) -> Int {
  decreases k

  if k <= 0 { return 1 }
  sum_top(k - 1, count, size, total) * k * (total - k + 1) + term_top(k, count, size)
}

// The sum is out by no more than its last term, and by nothing once the series has ended.
pub proof fn partial_sum_is_close(k: Int, count: Int, size: Int, total: Int) {
  spec all = draws(total, size)
  spec gap =
    sum_top(k, count, size, total) * all - term_bottom(k, total) * draws(total - count, size)

  require 0 <= k <= size <= total, 0 <= count <= total

  claim gap.abs() <= term_top(k, count, size).abs() * all
  claim if k == size or k >= count { gap == 0 }

  top = tail_top(k, count - k, size - k, total - k)
  bottom = tail_bottom(k, size - k, total - k)
  term = term_top(k, count, size)
  tail_completes_sum(k, count, size, total)
  first_tail_is_miss(count, size, total)
  tail_is_fraction(k, max(count - k, 0), size - k, total - k)
  tail_alternates(k, count - k, size - k, total - k)
  terms_grow_with_count(k, count, max(count, k), size)
  prove gap * bottom == term * all * (bottom - top)
  if k <= count {
    mul_monotonic(bottom - top, bottom, term.abs() * all)
    prove gap.abs() * bottom == term.abs() * all * (bottom - top)
  }
}

proof fn tail_completes_sum(k: Int, count: Int, size: Int, total: Int) {
  spec top = tail_top(k, count - k, size - k, total - k)
  spec bottom = tail_bottom(k, size - k, total - k)

  require 0 <= k <= size

  claim sum_top(k, count, size, total) * bottom - term_top(k, count, size) * (bottom - top)
    == tail_top(0, count, size, total)
  claim term_bottom(k, total) * bottom == tail_bottom(0, size, total)

  decreases k

  if k > 0 {
    tail_completes_sum(k - 1, count, size, total)
    tail_alternates(k - 1, count - k + 1, size - k + 1, total - k + 1)
    bottom_shifts(k - 1, size - k + 1, total - k + 1)
  }
}

pub proof fn terms_grow_with_count(k: Int, count: Int, larger: Int, size: Int) {
  require 0 <= k <= size, 0 <= count <= larger
  claim term_top(k, count, size).abs() <= term_top(k, larger, size).abs()
  claim if k > count { term_top(k, count, size) == 0 }
  decreases k

  if k > 0 {
    terms_grow_with_count(k - 1, count, larger, size)
    if k <= count {
      (low, high) = (term_top(k - 1, count, size).abs(), term_top(k - 1, larger, size).abs())
      mul_monotonic(low * (count - k + 1), high * (larger - k + 1), size - k + 1)
      prove term_top(k, count, size).abs() == low * (count - k + 1) * (size - k + 1)
    }
  }
}

pub proof fn bottoms_grow_with_total(k: Int, total: Int, larger: Int) {
  require 0 <= k <= total <= larger
  claim 0 < term_bottom(k, total) <= term_bottom(k, larger)
  decreases k

  if k > 0 { bottoms_grow_with_total(k - 1, total, larger) }
}
