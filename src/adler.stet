// zlib's checksum (RFC 1950), for rows that are mostly zeros.
import ./strip { Span }

const modulus = 65_521

// `low` is 1 plus the sum of the bytes, and `high` is the sum of each value that `low` has had.
pub type Adler { low: Int = 1, high: Int = 0 }

pub fn Adler.new() -> Adler { Adler {} }
pub fn Adler.value(self) -> u32 { u32((@high << 16) | @low) }

// Adds a filter's byte and then `size` bytes of a row, with `channels` of them for each pixel.
// Those outside the spans count as 0. The 64 bytes after a span have to be 0.
pub simd fn Adler.add_row(
  edit self,
  filter: u8,
  row: [u8],
  size: Int,
  spans: [Span],
  channels: Int,
) {
  // Each lane has four bytes of each 64. It sums them as they are, and times their places in
  // the 64. It also sums its first sum at every 32nd byte. No row is long enough for those to wrap.
  var sums = [i32(0); 16], by_place = [i32(0); 16], history = [i32(0); 16], done = 0
  for span in spans {
    skipped = i32((span.start * channels - done) / 32)
    for k in 0..16 { history[k] +%= skipped *% sums[k] }
    done = span.start * channels
    while done < span.end * channels {
      group = row[done..done + 64]
      var bytes = [u8(0); 64]
      for k in 0..64 { bytes[k] = group[k] }
      for k in 0..16 {
        sums[k] +%= dot(bytes, ones, k)
        by_place[k] +%= dot(bytes, places, k)
        history[k] +%= sums[k] +% sums[k]
      }

      done += 64
    }
  }

  // Each byte goes into `high` once for itself, and once for each byte after it.
  var sum = 0, weighted = 0
  for k in 0..16 {
    sum += sums[k]
    weighted += 32 * Int(history[k]) - Int(by_place[k])
  }

  low = @low + filter
  @high = (@high + (size + 1) * low + (size - done) * sum + weighted) % modulus
  @low = (low + sum) % modulus
}

const ones: [i8; 64] = [1; 64]
const places = count_up()

fn count_up() -> [i8; 64] {
  var numbers = [i8(0); 64]
  for k in 0..64 { numbers[k] = i8(k) }
  numbers
}

inline fn dot(bytes: [u8; 64], weights: [i8; 64], lane: Int) -> i32 {
  var sum: i32 = 0
  for k in 0..4 {
    sum +%= i32(bytes[4 * lane + k]) * i32(weights[4 * lane + k])
  }

  sum
}
