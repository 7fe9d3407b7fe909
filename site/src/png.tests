// Reads a saved picture back, so that a test can look at it.
import gzip
import test_tabs { TestColor }

// There are four bytes for each pixel, which are red, green, blue and alpha.
pub data Picture { width: Int, height: Int, bytes: List<u8> }

pub fn Picture.color_at(self, x: Int, y: Int) -> TestColor {
  first = (y * @width + x) * 4
  [r, g, b, a] = @bytes[first..first + 4] else panic("a pixel has four bytes")
  TestColor { r, g, b, a }
}

// This only knows the kind of PNG that a canvas makes: 8 bits a channel, alpha, and no interlacing.
pub fn read_png(file: [u8]) -> Picture {
  expect file[..8] == [137, 'P', 'N', 'G', 13, 10, 26, 10] and file[24..29] == [8, 6, 0, 0, 0]
  (width, height) = (number_at(file, 16), number_at(file, 20))
  var packed = List<u8>(), chunk = 8
  while chunk < file.size {
    end = chunk + 8 + number_at(file, chunk)
    if file[chunk + 4..chunk + 8] == "IDAT".bytes { packed.extend(file[chunk + 8..end]) }
    chunk = end + 4
  }

  rows = gzip.decompress(packed, format: :zlib) catch e { panic("the picture is damaged: {e}") }
  expect rows.size == height * (width * 4 + 1)
  Picture { width, height, bytes: unfiltered(rows, width * 4) }
}

fn number_at(file: [u8], at: Int) -> Int { file.be32(at) else panic("the picture is cut short") }

// A row's first byte says how each of the others was guessed from its neighbors.
fn unfiltered(rows: [u8], row_size: Int) -> List<u8> {
  var bytes = List<u8>()
  for row in rows.chunks(row_size + 1) {
    for column, difference in row[1..] {
      (has_left, has_above) = (column >= 4, bytes.size >= row_size)
      left: Int = if has_left { bytes[bytes.size - 4] } else { 0 }
      above: Int = if has_above { bytes[bytes.size - row_size] } else { 0 }
      corner: Int = if has_left and has_above { bytes[bytes.size - row_size - 4] } else { 0 }
      bytes.push(u8.wrap(guess(row[0], left, above, corner) + difference))
    }
  }

  bytes
}

fn guess(filter: u8, left: Int, above: Int, corner: Int) -> Int {
  match filter {
    0 => 0
    1 => left
    2 => above
    3 => (left + above) / 2
    4 => [left, above, corner].min_by(near => (left + above - corner - near).abs()) else left
    else => panic("a PNG has no filter {filter}")
  }
}
