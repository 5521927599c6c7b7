// Compresses a picture's filtered rows as a zlib stream (RFC 1950 and 1951).
//
// It doesn't search for repeats. The only one that it knows is a pixel that's stored the same as
// the one to its left, which covers flat colors. Some of the rows are counted as they go by, and
// now and then it starts a block with a code that suits them.
import masks
import ./huffman { Code, Counts, symbols }
import ./picture { Channels, Extent }

// Up to 56 bits to write. The first is the lowest.
data Bits { value: u64 = 0, count: BitCount = 0 }

type BitCount = u8 where it <= 56

fn Bits.of(code: Code) -> Bits { Bits { value: code.bits, count: code.length } }

inline fn Bits.then(self, next: Bits) -> Bits {
  Bits { value: @value | (next.value <<% @count), count: @count + next.count }
}

// Where the next bits go: after `size` whole bytes, and the `count` bits of `pending`.
data Cursor { size: Size, pending: u64 = 0, count: Spare = 0 }

type Spare = u8 where it < 8

inline fn Cursor.put(edit self, bits: Bits, edit bytes: [u8]) {
  (pending, count) = (@pending | (bits.value <<% @count), @count + bits.count)
  bytes.store_le64(@size, pending)
  self = Cursor { size: @size + (count >> 3), pending: pending >> (count & 56), count: count & 7 }
}

const end_of_block = 256
const longest_repeat = 258

// The symbol for a repeat of 3 to 258 bytes, and the extra bits that follow it (section 3.2.5).
fn length_symbol(length: Int) -> (Int, Bits) {
  if length == longest_repeat { return (285, Bits {}) }
  extra = max((length - 3).bit_width() - 3, 0)
  value = u64((length - 3) & ((1 << extra) - 1))
  (257 + 4 * extra + ((length - 3) >> extra), Bits { value, count: u8(extra) })
}

// Two of the longest repeats are a whole number of pixels, whether those have 3 bytes or 4.
const lap_bytes = 2 * longest_repeat

// Calls `visit` with the lengths of the repeats that make up 0, or 3 to `lap_bytes`, bytes.
fn each_repeat(bytes: Int, visit: fn(Int)) {
  first = if bytes <= longest_repeat { bytes } else { min(longest_repeat, bytes - 3) }
  if first > 0 { visit(first) }
  if bytes > first { visit(bytes - first) }
}

// 64 codes: their lengths, their first 8 bits and the rest.
data Codes { lengths: [u8; 64] = [0; 64], lows: [u8; 64] = [0; 64], highs: [u8; 64] = [0; 64] }

// The codes of one block, in the forms that rows are written from.
type Table {
  codes: [Bits; symbols] = [Bits {}; symbols],
  repeats: [Bits; 256] = [Bits {}; 256],  // by the number of pixels, up to a lap

  // The codes of the bytes from -32 up, in parts that one vector instruction can look up.
  parts: [Codes; 4] = [Codes {}; 4],
}

fn Table.new(counts: Counts, channels: Channels) -> Table {
  var made = Table {}
  for symbol, code in huffman.codes_for(counts) { made.codes[symbol] = Bits.of(code) }
  for pixels in 0..=lap_bytes / channels {
    each_repeat(pixels * channels, length => {
      (symbol, extra) = length_symbol(length)
      distance = Bits { value: u64(channels - 3), count: 1 }
      made.repeats[pixels] =
        made.repeats[pixels].then(made.codes[symbol]).then(extra).then(distance)
    })
  }

  for place in 0..256 {
    (bits, k) = (made.codes[(place - 32) & 255], place % 64)
    edit part = made.parts[place / 64]
    (part.lengths[k], part.lows[k], part.highs[k]) =
      (bits.count, u8.wrap(bits.value), u8(bits.value >> 8))
  }

  made
}

// Before any row has been counted, this expects small differences and long repeats.
fn first_counts() -> Counts {
  var counts = [8; symbols]
  for byte in 0..256 { counts[byte] = 1 + 256 / (1 + min(byte, 256 - byte)) }
  counts[285] = 512
  counts
}

const first_tables = [Table(first_counts(), 3), Table(first_counts(), 4)]

pub type Stream {
  channels: Channels,
  table: Table,
  bytes: List<u8>,
  cursor: Cursor,
  counts: Counts = first_counts(),
  has_rows: Bool = false,

  // These are in compressed bytes: how many have been taken, how many were written for the rows
  // that were counted, and where the next block is to start.
  taken: Int = 0,
  counted: Int = 0,
  next_block: Int = 1024,
}

// It has room for `piece_size` bytes, and for one more row of `width` pixels.
pub fn Stream.new(channels: Channels, width: Extent, piece_size: Size) -> Stream {
  var stream = Stream {
    channels,
    table: first_tables[channels - 3],
    bytes: List.filled(piece_size + 8 * width + 4096, u8(0)),
    cursor: Cursor { size: 0 },
  }

  stream.put(0x0178, 16)
  stream.start_block()
  stream
}

fn Stream.put(edit self, value: u64, count: BitCount) {
  @cursor.put(Bits { value, count }, edit @bytes)
}

fn Stream.put_symbol(edit self, symbol: Int) { @cursor.put(@table.codes[symbol], edit @bytes) }

// The header gives each code's length in 4 bits (section 3.2.7). Only the distances 3 and 4 have
// codes, of one bit each.
fn Stream.start_block(edit self) {
  @put(0b100, 3)
  @put(symbols - 257, 5)
  @put(4 - 1, 5)
  @put(19 - 4, 4)
  for i in 0..19 {
    @put(if i < 3 { 0 } else { 4 }, 3)
  }

  for symbol in 0..symbols { @put(@table.codes[symbol].count.reverse_bits() >> 4, 4) }
  for length in [u8(0), 0, 1, 1] { @put(length.reverse_bits() >> 4, 4) }
}

// The whole bytes that have been written and not yet taken.
pub fn Stream.piece(self) -> [u8] { @bytes[..@cursor.size] }

pub fn Stream.take_piece(edit self) {
  @taken += @cursor.size
  @cursor.size = 0
}

// Ends the stream with an empty last block, and the checksum of all that was added.
pub fn Stream.finish(edit self, checksum: u32) {
  @put_symbol(end_of_block)
  @put(0b011, 10)
  @put(0, (8 - @cursor.count) & 7)
  @put(checksum.swap_bytes(), 32)
}

fn Stream.written(self) -> Int { @taken + @cursor.size }

// Counting is slower than writing, so once it has got going only about one row in 48 is counted.
// The first row has none above it, and so isn't like the rest.
fn Stream.should_count(self) -> Bool { @has_rows and @counted < 4096 + @written() / 48 }

// A row that's counted outweighs the first guesses.
const count_step = 16

fn Stream.start_row(edit self, filter: u8, is_counted: Bool) {
  if is_counted { @counts[filter] += count_step }
  if @written() >= @next_block {
    @put_symbol(end_of_block)
    @table = Table(@counts, @channels)
    @start_block()
    @next_block = @written() + min(@written(), 256 * 1024)
    for edit count in @counts { count -= count / 4 }
  }

  @put_symbol(filter)
  @has_rows = true
}

// Adds a row of `width` pixels, most of which repeat the one to their left. `starts` are those
// that don't, from the first. Only they are read from `row`.
pub fn Stream.add_runs(edit self, filter: u8, row: [u8], starts: [u16], width: Extent) {
  (is_counted, before) = (@should_count(), @written())
  if is_counted { @count_runs(row, starts, width) }
  @start_row(filter, is_counted)
  @cursor = if @channels == 3 {
    @table.put_runs(3, row, starts, width, @cursor, edit @bytes)
  } else {
    @table.put_runs(4, row, starts, width, @cursor, edit @bytes)
  }

  if is_counted { @counted += (@written() - before) / 4 }
}

fn Stream.count_runs(edit self, row: [u8], starts: [u16], width: Extent) {
  for i, start in starts {
    for byte in row.chunk(start, @channels) { @counts[byte] += count_step }
    repeated = ((starts.get(i + 1) else u16(width)) - start - 1) * @channels
    @counts[285] += repeated / lap_bytes * 2 * count_step
    each_repeat(repeated % lap_bytes, length => { @counts[length_symbol(length).0] += count_step })
  }
}

inline fn Table.put_runs(
  self,
  channels: Channels,
  row: [u8],
  starts: [u16],
  width: Extent,
  take cursor: Cursor,
  edit bytes: [u8],
) -> Cursor {
  var next: u16 = 0
  for start in starts {
    pixel = row[start * channels..start * channels + channels]
    var bits = @codes[pixel[0]]
    for k in 1..channels { bits = bits.then(@codes[pixel[k]]) }

    // Nearly always, the repeats before a pixel can be written along with it.
    repeated = start - next
    if repeated <= lap_bytes / channels and @repeats[repeated].count + bits.count <= 56 {
      bits = @repeats[repeated].then(bits)
    } else {
      @put_repeats(channels, repeated, edit cursor, edit bytes)
    }

    cursor.put(bits, edit bytes)
    next = start + 1
  }

  @put_repeats(channels, width - next, edit cursor, edit bytes)
  cursor
}

inline fn Table.put_repeats(
  self,
  channels: Channels,
  pixels: Int,
  edit cursor: Cursor,
  edit bytes: [u8],
) {
  var left = pixels
  while left > lap_bytes / channels {
    cursor.put(@repeats[lap_bytes / channels], edit bytes)
    left -= lap_bytes / channels
  }

  cursor.put(@repeats[left], edit bytes)
}

// Adds a row with a code for every byte.
pub fn Stream.add_bytes(edit self, filter: u8, row: [u8]) {
  (is_counted, before) = (@should_count(), @written())
  if is_counted {
    for byte in row { @counts[byte] += count_step }
  }

  @start_row(filter, is_counted)
  @cursor = @table.put_bytes(row, @cursor, edit @bytes)
  if is_counted { @counted += @written() - before }
}

// How many groups of 64 bytes are coded before their codes are stored.
const batch_groups = 32

// The codes of each 8 bytes, shifted into place, and the byte that they start in.
data Batch {
  words: [u64; 8 * batch_groups] = [0; 8 * batch_groups],
  starts: [u64; 8 * batch_groups] = [0; 8 * batch_groups],
}

simd fn Table.put_bytes(self, row: [u8], start: Cursor, edit bytes: [u8]) -> Cursor {
  var cursor = copy start, batch = Batch {}, at = 0
  while at + 64 <= row.size {
    groups = min((row.size - at) / 64, batch_groups)
    (done, end) = @parts[0].fill_batch(row[at..at + 64 * groups], cursor, edit batch)
    edit room = bytes[cursor.size..][..2048 + 8]
    for group in 0..done {
      for i in 8 * group..8 * group + 8 {
        room.store_le64(Int(batch.starts[i] & 2047), batch.words[i])
      }
    }

    if done > 0 {
      cursor = Cursor { size: cursor.size + end / 8, pending: room[end / 8], count: u8(end % 8) }
    }

    at += 64 * done
    if done < groups {
      @put_any_group(row[at..at + 64], edit cursor, edit bytes)
      at += 64
    }
  }

  for byte in row[at..] { cursor.put(@codes[byte], edit bytes) }
  cursor
}

// Codes groups up to the first that has a byte outside this part, or 8 bytes with over 56 bits.
// Returns how many it coded, and the bit after them.
inline fn Codes.fill_batch(self, groups: [u8], cursor: Cursor, edit batch: Batch) -> (Int, Int) {
  require groups.size <= 64 * batch_groups

  part = self
  var last_tails = [cursor.pending; 8], start = [u64(cursor.count); 8], group = 0
  while group < groups.size / 64 {
    var places = [u8(0); 64]
    for k in 0..64 { places[k] = groups[64 * group + k] +% 32 }
    Fours { firsts, seconds, front_counts, counts } = part.look_up(places).in_fours()
    var too_long: u8 = 0
    for k in 0..8 {
      too_long |= if counts[k] > 56 { u8(1) << k } else { 0 }
    }

    if masks.bitmask_x64(k => places[k] >= 64) != 0 or too_long != 0 { break }

    // Each eight has a byte or more, so it starts in a byte that only the one before it shares.
    sums = running_sums(counts)
    var values = [u64(0); 8], ends = [u64(0); 8], tails = [u64(0); 8]
    for k in 0..8 {
      values[k] = firsts[k] | (seconds[k] <<% (front_counts[k] & 63))
      ends[k] = start[k] +% sums[k]
      tails[k] = values[k] >> ((counts[k] -% (ends[k] & 7)) & 63)
    }

    for k in 0..8 {
      (begin, before) = (ends[k] -% counts[k], if k == 0 { last_tails[7] } else { tails[k - 1] })
      batch.words[8 * group + k] = before | (values[k] <<% (begin & 7))
      batch.starts[8 * group + k] = begin >> 3
    }

    for k in 0..8 { (last_tails[k], start[k]) = (tails[k], ends[k | 7]) }
    group += 1
  }

  (group, Int(start[0]))
}

inline fn Table.put_any_group(self, group: [u8], edit cursor: Cursor, edit bytes: [u8]) {
  var places = [u8(0); 64]
  for k in 0..64 { places[k] = group[k] +% 32 }
  var found = @parts[0].look_up(places)
  for part in 1..4 {
    other = @parts[part].look_up(places)
    for k in 0..64 {
      is_there = places[k] >= u8(64 * part)
      found.lengths[k] = if is_there { other.lengths[k] } else { found.lengths[k] }
      found.lows[k] = if is_there { other.lows[k] } else { found.lows[k] }
      found.highs[k] = if is_there { other.highs[k] } else { found.highs[k] }
    }
  }

  Fours { firsts, seconds, front_counts, counts } = found.in_fours()
  for k in 0..8 {
    cursor.put(Bits { value: firsts[k], count: u8(front_counts[k]) }, edit bytes)
    cursor.put(Bits { value: seconds[k], count: u8(counts[k] - front_counts[k]) }, edit bytes)
  }
}

inline fn Codes.look_up(self, places: [u8; 64]) -> Codes {
  var found = Codes {}
  for k in 0..64 {
    found.lengths[k] = @lengths[places[k] & 63]
    found.lows[k] = @lows[places[k] & 63]
    found.highs[k] = @highs[places[k] & 63]
  }

  found
}

// For each 8 codes: the first four joined, the second four, and the bits in the first four and in
// all.
data Fours { firsts: [u64; 8], seconds: [u64; 8], front_counts: [u64; 8], counts: [u64; 8] }

// It joins them in pairs first. A sum of lengths fits in a byte, so they're added a word at a time.
inline fn Codes.in_fours(self) -> Fours {
  var evens = [u8(0); 64], odds = [u8(0); 64], fronts = [u8(0); 64], backs = [u8(0); 64]
  for k in 0..64 {
    evens[k] = if k % 2 == 0 { @lows[k] } else { @highs[k - 1] }
    odds[k] = if k % 2 == 0 { @lows[k + 1] } else { @highs[k] }
  }

  for k in 0..16 {
    at = 4 * k
    (even, odd, size) = (evens.load_le32(at), odds.load_le32(at), @lengths.load_le32(at))
    fronts.store_le32(at, (even & 0xffff) | ((odd & 0xffff) <<% (size & 15)))
    backs.store_le32(at, (even >> 16) | ((odd >> 16) <<% ((size >> 16) & 15)))
  }

  var joined = Fours { firsts: [0; 8], seconds: [0; 8], front_counts: [0; 8], counts: [0; 8] }
  for k in 0..8 {
    (front, back, size) =
      (fronts.load_le64(8 * k), backs.load_le64(8 * k), @lengths.load_le64(8 * k))
    pairs = size +% (size >> 8)
    fours = pairs +% (pairs >> 16)
    joined.firsts[k] = (front & 0xffff_ffff) | ((back & 0xffff_ffff) <<% (pairs & 31))
    joined.seconds[k] = (front >> 32) | ((back >> 32) <<% ((pairs >> 32) & 31))
    (joined.front_counts[k], joined.counts[k]) = (fours & 63, (fours +% (fours >> 32)) & 127)
  }

  joined
}

inline fn running_sums(counts: [u64; 8]) -> [u64; 8] {
  var twos = [u64(0); 8], fours = [u64(0); 8], eights = [u64(0); 8]
  for k in 0..8 {
    twos[k] = counts[k] +% if k < 1 { 0 } else { counts[k - 1] }
  }

  for k in 0..8 {
    fours[k] = twos[k] +% if k < 2 { 0 } else { twos[k - 2] }
  }

  for k in 0..8 {
    eights[k] = fours[k] +% if k < 4 { 0 } else { fours[k - 4] }
  }

  eights
}
