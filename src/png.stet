// Reads and writes PNG files, as the W3C's PNG specification describes them.
part png_read, png_write

import ./picture { Picture }
import ./unfilter { Filter }

const signature: [u8; 8] = [0x89, 'P', 'N', 'G', '\r', '\n', 0x1a, '\n']

// `color_chunks` are the file's chunks that say how its colors should look, such as an ICC profile.
// They're kept whole and unread, only to be written again.
pub data Png { picture: Picture, color_chunks: List<u8> = [] }
