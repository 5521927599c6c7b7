// The field's values at the grid's points. They're asked for a few at a time, and computed in
// batches.
import ./field { Field, Offsets, lanes }

pub type Points {
  exact: List<Offsets> = [],

  // The points that are to be computed next, and so to be added to `exact`.
  waiting_xs: List<F32> = [],
  waiting_ys: List<F32> = [],

  // Where each point is, whether it has been computed or is waiting.
  pub readonly places: ProofOnly<List<(Int, Int)>> = proof_only([]),
  pub readonly field: ProofOnly<Field?> = proof_only(none),
}
  claim @waiting_xs.size == @waiting_ys.size and @places.size == @exact.size + @waiting_xs.size
  claim every i in 0..@exact.size {
    identical(@exact[i], value_at(@field, @places[i].0, @places[i].1))
  }
  claim every i in 0..@waiting_xs.size {
    identical(@waiting_xs[i], to_float(@places[@exact.size + i].0))
      and identical(@waiting_ys[i], to_float(@places[@exact.size + i].1))
  }

// The field at a pixel's center.
pub spec fn value_at(field: Field?, x: Int, y: Int) -> Offsets {
  if field is some(known) { known.at(to_float(x), to_float(y)) } else { [0.0; 4] }
}

spec fn to_float(n: Int) -> F32 {
  if -1_000_000 <= n <= 1_000_000 { F32(i32(n)) } else { 0.0 }
}

pub fn Points.empty() -> Points { Points {} }

// Forgets the points, but keeps their memory, and makes room for `count` of the field's.
pub fn Points.restart(edit self, field: Field, count: Size) {
  claim @places.size == 0 and identical(@field, some(field))

  @exact.clear()
  @exact.reserve(count)
  @waiting_xs.clear()
  @waiting_ys.clear()
  (@places, @field) = (proof_only([]), proof_only(some(field)))
}

// Where point `i` is, of the five by five from (x, y) in reading order, which are `step` apart.
pub spec fn place_of(x: Int, y: Int, step: Int, i: Int) -> (Int, Int) {
  (x + i % 5 * step, y + i / 5 * step)
}

// Whether these are the points of `earlier`, and perhaps more.
pub spec fn Points.extends(self, earlier: Points) -> Bool {
  identical(@field, earlier.field)
    and earlier.places.size <= @places.size
    and every i in 0..earlier.places.size { @places[i] == earlier.places[i] }
}

// Adds some of the five by five points from (x, y). Returns the index of the first.
pub inline fn Points.add<n>(edit self, x: u16, y: u16, step: u16, chosen: [Int; n]) -> u32 {
  proved require every i in chosen { 0 <= i < 25 }
  claim @extends(old self) and result == old @places.size and @places.size == result + n
  claim every k in 0..n { @places[result + k] == place_of(x, y, step, chosen[k]) }

  var xs = [F32(0); n], ys = [F32(0); n]
  for k in 0..n {
    xs[k] = F32(i32(x) + i32(chosen[k] % 5) * i32(step))
    ys[k] = F32(i32(y) + i32(chosen[k] / 5) * i32(step))
  }

  @waiting_xs.extend(xs)
  @waiting_ys.extend(ys)
  @places = proof_only(@places + chosen.map(i => place_of(x, y, step, i)))
  u32(@exact.size + @waiting_xs.size - n)
}

const points_between_pauses = 256 * lanes

// `pause` is called often, and may fail in order to stop the work, which leaves them all waiting.
pub fn Points.compute_waiting<E>(edit self, field: Field, pause: fn() fails E) {
  proved require identical(@field, some(field))
  claim if succeeds { @extends(old self) }

  while @waiting_xs.size % lanes != 0 { _ = @add(0, 0, 0, [0]) }

  var start = 0
  while start < @waiting_xs.size {
    pause() catch failure {
      @exact.truncate(@exact.size - start)
      fail failure
    }

    end = min(start + points_between_pauses, @waiting_xs.size)
    field.add_offsets(@waiting_xs[start..end], @waiting_ys[start..end], edit @exact)
    start = end
  }

  @waiting_xs.clear()
  @waiting_ys.clear()
}

// The point has to have been computed.
pub inline fn Points.get(self, index: u32) -> Offsets {
  claim @places.get(index) is some((x, y)) and identical(result, value_at(@field, x, y))

  @exact[index]
}
