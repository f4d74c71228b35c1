// The algebra behind `a_view_of_all_misses_the_disc`. If some point of the view is inside the disc,
// neither of the two tests in `is_all_clear` can pass.
part of geometry

// A disc that holds a point within √reach of the eye isn't wholly beyond that.
proof fn it_is_not_farther(a: Arrow, r: Int, reach: Int, x: Int, y: Int, n: Int) {
  require squared(x, y) <= n * n * reach, squared(x - n * a.x, y - n * a.y) < (n * r) * (n * r)

  spec lead = squared(a.x, a.y) - reach - r * r
  claim lead < 0 or lead * lead < 4 * r * r * reach

  triangle_inequality(
    x,
    y,
    n * a.x - x,
    n * a.y - y,
    n * n * reach,
    (n * r) * (n * r),
    n * n * lead,
  )
  if lead < 0 { return }
  if 4 * r * r * reach <= lead * lead {
    mul_monotonic(4 * r * r * reach, lead * lead, n * n * n * n)
  }
}

// A disc that meets the shrunken target isn't wholly to one side of it.
proof fn it_is_not_aside(a: Arrow, r: Int, b: Arrow, s: Int, x: Int, y: Int, k: Int, n: Int) {
  require r >= 0, s >= 0, 0 <= k <= n
  require squared(x - k * b.x, y - k * b.y) <= (k * s) * (k * s)
  require squared(x - n * a.x, y - n * a.y) < (n * r) * (n * r)

  spec to_a = squared(a.x, a.y) - r * r
  spec to_b = squared(b.x, b.y) - s * s
  spec overlap = a.x * b.x + a.y * b.y + r * s
  claim if to_a >= 0 and to_b >= 0 { overlap > 0 and overlap * overlap > to_a * to_b }

  if to_a < 0 or to_b < 0 { return }
  spec excess = k * k * to_b + n * n * to_a - 2 * k * n * (a.x * b.x + a.y * b.y)
  triangle_inequality(
    k * b.x - x,
    k * b.y - y,
    x - n * a.x,
    y - n * a.y,
    (k * s) * (k * s),
    (n * r) * (n * r),
    excess,
  )
  product_grows(2 * k * n * r * s, 2 * k * n * r * s, excess, excess)

  // So the two centers are nearer than their radii together, which comes to this.
  prove k * k * to_b + n * n * to_a < 2 * k * n * overlap
  mean_inequality(k, n, to_b, to_a, overlap)
}

// Steps that are at most √p and less than √q long reach less than √p + √q.
proof fn triangle_inequality(x: Int, y: Int, u: Int, v: Int, p: Int, q: Int, excess: Int) {
  require squared(x, y) <= p, squared(u, v) < q, squared(x + u, y + v) == p + q + excess
  claim excess < 0 or excess * excess < 4 * p * q

  if excess < 0 { return }
  spec along = x * u + y * v
  spec across = x * v - y * u
  product_grows(excess + 1, excess + 1, 2 * along, 2 * along)

  // This gives the Cauchy–Schwarz inequality, that along² is at most pq.
  prove squared(x, y) * squared(u, v) == along * along + across * across
}

// The geometric mean of k²p and n²q is no more than their average.
proof fn mean_inequality(k: Int, n: Int, p: Int, q: Int, bound: Int) {
  require k >= 0, n >= 0, p >= 0, q >= 0, k * k * p + n * n * q < 2 * k * n * bound
  claim bound > 0 and bound * bound > p * q

  spec sum = k * k * p + n * n * q
  spec gap = k * k * p - n * n * q
  prove sum >= 0
  product_grows(sum + 1, sum + 1, 2 * k * n * bound, 2 * k * n * bound)
  product_grows(0, 0, gap.abs(), gap.abs())
  prove 4 * k * k * n * n * (bound * bound) > 4 * k * k * n * n * (p * q)
}
