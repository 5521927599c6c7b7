// zlib's checksum (RFC 1950), for rows that are mostly zeros.
import ./strip { Span }

const modulus = 65_521

// `low` is 1 plus the sum of the bytes, and `high` is the sum of each value that `low` has had.
pub type Adler { low: Int = 1, high: Int = 0 }

pub fn Adler.new() -> Adler { Adler {} }
pub fn Adler.value(self) -> u32 { u32((@high << 16) | @low) }

// Adds a filter's byte and then `size` bytes of a row, with `channels` of them for each pixel.
// Those outside the spans count as 0. The 64 bytes after a span have to be 0.
pub simd fn Adler.add_row(
  edit self,
  filter: u8,
  row: [u8],
  size: Int,
  spans: [Span],
  channels: Int,
) {
  // Each lane sums four bytes of a group: as they are, times their places in the group, and times
  // the group's place in the row, in 32s. No row is long enough for those to wrap.
  var sums = [i32(0); 16], by_place = [i32(0); 16], by_group = [i32(0); 16]
  for span in spans {
    for at in span.start * channels..span.end * channels by 64 {
      group = row[at..at + 64]
      var bytes = [u8(0); 64], pairs = [i16(0); 32], placed = [i16(0); 32]
      for k in 0..64 { bytes[k] = group[k] }
      for k in 0..32 {
        pairs[k] = i16(bytes[2 * k]) + i16(bytes[2 * k + 1])
        placed[k] = i16(i32(bytes[2 * k]) * i32(2 * k) + i32(bytes[2 * k + 1]) * i32(2 * k + 1))
      }

      place = i16(at / 32)
      for k in 0..16 {
        sums[k] +%= i32(pairs[2 * k]) + i32(pairs[2 * k + 1])
        by_place[k] +%= i32(placed[2 * k]) + i32(placed[2 * k + 1])
        by_group[k] +%= i32(pairs[2 * k]) * i32(place) +% i32(pairs[2 * k + 1]) * i32(place)
      }
    }
  }

  var sum = 0, weighted = 0
  for k in 0..16 {
    sum += sums[k]
    weighted += Int(by_place[k]) + 32 * Int(by_group[k])
  }

  low = @low + filter
  @high = (@high + (size + 1) * low + size * sum - weighted) % modulus
  @low = (low + sum) % modulus
}
