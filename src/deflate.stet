// Compresses a picture's filtered rows as a zlib stream (RFC 1950 and 1951).
//
// It doesn't search for repeats. The only one that it knows is a pixel that's stored the same as
// the one to its left, which covers flat colors. Some of the rows are counted as they go by, and
// now and then it starts a block with a code that suits them.
import masks
import ./huffman { Code, Counts, symbols }
import ./picture { Channels, Extent }

// Up to 56 bits to write. The first is the lowest.
data Bits { value: u64 = 0, count: BitCount = 0 }

type BitCount = u8 where it <= 56

fn Bits.of(code: Code) -> Bits { Bits { value: code.bits, count: code.length } }

inline fn Bits.then(self, next: Bits) -> Bits {
  Bits { value: @value | (next.value <<% @count), count: @count + next.count }
}

// Where the next bits go: after `size` whole bytes, and the `count` bits of `pending`.
data Cursor { size: Size, pending: u64 = 0, count: Spare = 0 }

type Spare = u8 where it < 8

inline fn Cursor.put(edit self, bits: Bits, edit bytes: [u8]) {
  (pending, count) = (@pending | (bits.value <<% @count), @count + bits.count)
  bytes.store_le64(@size, pending)
  self = Cursor { size: @size + (count >> 3), pending: pending >> (count & 56), count: count & 7 }
}

const end_of_block = 256
const longest_repeat = 258

// The symbol for a repeat of 3 to 258 bytes, and the extra bits that follow it (section 3.2.5).
fn length_symbol(length: Int) -> (Int, Bits) {
  if length == longest_repeat { return (285, Bits {}) }
  extra = max((length - 3).bit_width() - 3, 0)
  value = u64((length - 3) & ((1 << extra) - 1))
  (257 + 4 * extra + ((length - 3) >> extra), Bits { value, count: u8(extra) })
}

// Two of the longest repeats are a whole number of pixels, whether those have 3 bytes or 4.
const lap_bytes = 2 * longest_repeat

// Calls `visit` with the lengths of the repeats that make up 0, or 3 to `lap_bytes`, bytes.
fn each_repeat(bytes: Int, visit: fn(Int)) {
  first = if bytes <= longest_repeat { bytes } else { min(longest_repeat, bytes - 3) }
  if first > 0 { visit(first) }
  if bytes > first { visit(bytes - first) }
}

// The codes of one block, in the forms that rows are written from.
type Table {
  codes: [Bits; symbols] = [Bits {}; symbols],
  repeats: [Bits; 256] = [Bits {}; 256],  // by the number of pixels, up to a lap

  // The codes of the bytes from -32 to 31, which one vector instruction can look up.
  near_lengths: [u8; 64] = [0; 64],
  near_lows: [u8; 64] = [0; 64],
  near_highs: [u8; 64] = [0; 64],
}

fn Table.new(counts: Counts, channels: Channels) -> Table {
  var made = Table {}
  for symbol, code in huffman.codes_for(counts) { made.codes[symbol] = Bits.of(code) }
  for pixels in 0..=lap_bytes / channels {
    each_repeat(pixels * channels, length => {
      (symbol, extra) = length_symbol(length)
      distance = Bits { value: u64(channels - 3), count: 1 }
      made.repeats[pixels] =
        made.repeats[pixels].then(made.codes[symbol]).then(extra).then(distance)
    })
  }

  for k in 0..64 {
    Bits { value, count } = made.codes[(k - 32) & 255]
    (made.near_lengths[k], made.near_lows[k], made.near_highs[k]) =
      (count, u8.wrap(value), u8(value >> 8))
  }

  made
}

// Before any row has been counted, this expects small differences and long repeats.
fn first_counts() -> Counts {
  var counts = [8; symbols]
  for byte in 0..256 { counts[byte] = 1 + 256 / (1 + min(byte, 256 - byte)) }
  counts[285] = 512
  counts
}

const first_tables = [Table(first_counts(), 3), Table(first_counts(), 4)]

pub type Stream {
  channels: Channels,
  table: Table,
  bytes: List<u8>,
  cursor: Cursor,
  counts: Counts = first_counts(),
  has_rows: Bool = false,

  // These are in compressed bytes: how many have been taken, how many were written for the rows
  // that were counted, and where the next block is to start.
  taken: Int = 0,
  counted: Int = 0,
  next_block: Int = 1024,
}

// It has room for `piece_size` bytes, and for one more row of `width` pixels.
pub fn Stream.new(channels: Channels, width: Extent, piece_size: Size) -> Stream {
  var stream = Stream {
    channels,
    table: first_tables[channels - 3],
    bytes: List.filled(piece_size + 8 * width + 1024, u8(0)),
    cursor: Cursor { size: 0 },
  }

  stream.put(0x0178, 16)
  stream.start_block()
  stream
}

fn Stream.put(edit self, value: u64, count: BitCount) {
  @cursor.put(Bits { value, count }, edit @bytes)
}

fn Stream.put_symbol(edit self, symbol: Int) { @cursor.put(@table.codes[symbol], edit @bytes) }

// The header gives each code's length in 4 bits (section 3.2.7). Only the distances 3 and 4 have
// codes, of one bit each.
fn Stream.start_block(edit self) {
  @put(0b100, 3)
  @put(symbols - 257, 5)
  @put(4 - 1, 5)
  @put(19 - 4, 4)
  for i in 0..19 {
    @put(if i < 3 { 0 } else { 4 }, 3)
  }

  for symbol in 0..symbols { @put(@table.codes[symbol].count.reverse_bits() >> 4, 4) }
  for length in [u8(0), 0, 1, 1] { @put(length.reverse_bits() >> 4, 4) }
}

// The whole bytes that have been written and not yet taken.
pub fn Stream.piece(self) -> [u8] { @bytes[..@cursor.size] }

pub fn Stream.take_piece(edit self) {
  @taken += @cursor.size
  @cursor.size = 0
}

// Ends the stream with an empty last block, and the checksum of all that was added.
pub fn Stream.finish(edit self, checksum: u32) {
  @put_symbol(end_of_block)
  @put(0b011, 10)
  @put(0, (8 - @cursor.count) & 7)
  @put(checksum.swap_bytes(), 32)
}

fn Stream.written(self) -> Int { @taken + @cursor.size }

// Counting is slower than writing, so once it has got going only about one row in 48 is counted.
// The first row has none above it, and so isn't like the rest.
fn Stream.should_count(self) -> Bool { @has_rows and @counted < 4096 + @written() / 48 }

// A row that's counted outweighs the first guesses.
const count_step = 16

fn Stream.start_row(edit self, filter: u8, is_counted: Bool) {
  if is_counted { @counts[filter] += count_step }
  if @written() >= @next_block {
    @put_symbol(end_of_block)
    @table = Table(@counts, @channels)
    @start_block()
    @next_block = @written() + min(@written(), 256 * 1024)
    for edit count in @counts { count -= count / 4 }
  }

  @put_symbol(filter)
  @has_rows = true
}

// Adds a row of `width` pixels, most of which repeat the one to their left. `starts` are those
// that don't, from the first. Only they are read from `row`, which has a byte to spare.
pub fn Stream.add_runs(edit self, filter: u8, row: [u8], starts: [u16], width: Extent) {
  (is_counted, before) = (@should_count(), @written())
  if is_counted { @count_runs(row, starts, width) }
  @start_row(filter, is_counted)
  @cursor = if @channels == 3 {
    @table.put_runs(3, row, starts, width, @cursor, edit @bytes)
  } else {
    @table.put_runs(4, row, starts, width, @cursor, edit @bytes)
  }

  if is_counted { @counted += (@written() - before) / 4 }
}

fn Stream.count_runs(edit self, row: [u8], starts: [u16], width: Extent) {
  for i, start in starts {
    for byte in row.chunk(start, @channels) { @counts[byte] += count_step }
    repeated = ((starts.get(i + 1) else u16(width)) - start - 1) * @channels
    @counts[285] += repeated / lap_bytes * 2 * count_step
    each_repeat(repeated % lap_bytes, length => { @counts[length_symbol(length).0] += count_step })
  }
}

inline fn Table.put_runs(
  self,
  channels: Channels,
  row: [u8],
  starts: [u16],
  width: Extent,
  take cursor: Cursor,
  edit bytes: [u8],
) -> Cursor {
  var next = 0
  for start in starts {
    @put_repeats(channels, start - next, edit cursor, edit bytes)
    pixel = row.load_le32(start * channels).le_bytes()
    var bits = @codes[pixel[0]]
    for k in 1..channels { bits = bits.then(@codes[pixel[k]]) }
    cursor.put(bits, edit bytes)
    next = start + 1
  }

  @put_repeats(channels, width - next, edit cursor, edit bytes)
  cursor
}

inline fn Table.put_repeats(
  self,
  channels: Channels,
  pixels: Int,
  edit cursor: Cursor,
  edit bytes: [u8],
) {
  var left = pixels
  while left > lap_bytes / channels {
    cursor.put(@repeats[lap_bytes / channels], edit bytes)
    left -= lap_bytes / channels
  }

  cursor.put(@repeats[left], edit bytes)
}

// Adds a row with a code for every byte.
pub fn Stream.add_bytes(edit self, filter: u8, row: [u8]) {
  (is_counted, before) = (@should_count(), @written())
  if is_counted {
    for byte in row { @counts[byte] += count_step }
  }

  @start_row(filter, is_counted)
  @cursor = @table.put_bytes(row, @cursor, edit @bytes)
  if is_counted { @counted += @written() - before }
}

simd fn Table.put_bytes(self, row: [u8], start: Cursor, edit bytes: [u8]) -> Cursor {
  var cursor = copy start
  (near_lengths, near_lows, near_highs) = (@near_lengths, @near_lows, @near_highs)
  whole = row.size / 64
  for group in 0..whole {
    bytes64 = row.chunk(group, 64)
    var places = [u8(0); 64], lengths = [u8(0); 64], lows = [u8(0); 64], highs = [u8(0); 64]
    for k in 0..64 { places[k] = bytes64[k] +% 32 }
    for k in 0..64 {
      lengths[k] = near_lengths[places[k] & 63]
      lows[k] = near_lows[places[k] & 63]
      highs[k] = near_highs[places[k] & 63]
    }

    var values = [u64(0); 8], counts = [u64(0); 8]
    join_eights(lengths, lows, highs, edit values, edit counts)
    var too_long: u8 = 0
    for k in 0..8 {
      too_long |= if counts[k] > 56 { u8(1) << k } else { 0 }
    }

    if masks.bitmask_x64(k => places[k] >= 64) | too_long == 0 {
      edit room = bytes[cursor.size..][..64]
      var here = Cursor { ..cursor, size: 0 }
      for k in 0..8 {
        here.put(Bits { value: values[k], count: u8(counts[k]) }, edit room)
      }

      cursor = Cursor { ..here, size: cursor.size + here.size }
    } else {
      for k in 0..64 by 4 {
        cursor.put(
          @codes[bytes64[k]]
            .then(@codes[bytes64[k + 1]])
            .then(@codes[bytes64[k + 2]].then(@codes[bytes64[k + 3]])),
          edit bytes,
        )
      }
    }
  }

  for byte in row[64 * whole..] { cursor.put(@codes[byte], edit bytes) }
  cursor
}

// Joins the codes of 64 bytes in eights, by pairs and then fours. An eight that's longer than 64
// bits loses its end.
inline fn join_eights(
  lengths: [u8; 64],
  lows: [u8; 64],
  highs: [u8; 64],
  edit values: [u64; 8],
  edit counts: [u64; 8],
) {
  var evens = [u8(0); 64], odds = [u8(0); 64]
  for k in 0..64 {
    evens[k] = if k % 2 == 0 { lows[k] } else { highs[k - 1] }
    odds[k] = if k % 2 == 0 { lows[k + 1] } else { highs[k] }
  }

  var fronts = [u32(0); 16], backs = [u32(0); 16], sizes = [u32(0); 16]
  for k in 0..16 {
    (even, odd) = (evens.load_le32(4 * k), odds.load_le32(4 * k))
    sizes[k] = lengths.load_le32(4 * k)
    fronts[k] = (even & 0xffff) | ((odd & 0xffff) <<% (sizes[k] & 15))
    backs[k] = (even >> 16) | ((odd >> 16) <<% ((sizes[k] >> 16) & 15))
  }

  for k in 0..8 {
    front = u64(fronts[2 * k]) | (u64(fronts[2 * k + 1]) << 32)
    back = u64(backs[2 * k]) | (u64(backs[2 * k + 1]) << 32)
    size = u64(sizes[2 * k]) | (u64(sizes[2 * k + 1]) << 32)
    pairs = size +% (size >> 8)
    fours = pairs +% (pairs >> 16)
    first = (front & 0xffff_ffff) | ((back & 0xffff_ffff) <<% (pairs & 31))
    second = (front >> 32) | ((back >> 32) <<% ((pairs >> 32) & 31))
    values[k] = first | (second <<% (fours & 63))
    counts[k] = (fours +% (fours >> 32)) & 127
  }
}
