// Reads a PNG of the kind that a canvas makes, so that a test can look at what was saved.
import gzip
import test_tabs { TestColor }

const channels = 4

pub type Picture { width: Int, samples: List<u8> }

pub fn Picture.new(png: [u8]) -> Picture {
  // It has to have eight bits a channel, with alpha, and no interlacing.
  expect png[1..4] == "PNG".bytes and png[24..29] == [8, 6, 0, 0, 0]
  width = Int(png.be32(16) else panic("the header is cut short"))
  lines = gzip.decompress(image_data(png), format: :zlib)
  Picture { width, samples: unfilter(lines, width * channels) }
}

pub fn Picture.color_at(self, x: F64, y: F64) -> TestColor {
  (some(column), some(row)) = (x.floor().to_int(), y.floor().to_int()) else panic("no such pixel")
  at = (row * @width + column) * channels
  TestColor { r: @samples[at], g: @samples[at + 1], b: @samples[at + 2], a: @samples[at + 3] }
}

// After the signature, each chunk has a length, a name, its data and a checksum.
fn image_data(png: [u8]) -> List<u8> {
  var joined = List<u8>(), at = 8
  while png.be32(at) is some(length) {
    if png[at + 4..at + 8] == "IDAT".bytes { joined.extend(png[at + 8..at + 8 + length]) }
    at += 12 + length
  }

  joined
}

// A line's first byte says how to guess each sample from its neighbors. The rest are the errors.
fn unfilter(lines: [u8], stride: Int) -> List<u8> {
  var samples = List<u8>()
  for line in lines.chunks(stride + 1) {
    for i, error in line[1..] {
      at = samples.size
      left = if i >= channels { Int(samples[at - channels]) } else { 0 }
      above = if at >= stride { Int(samples[at - stride]) } else { 0 }
      corner = if i >= channels and at >= stride { Int(samples[at - stride - channels]) } else { 0 }
      samples.push(u8.wrap(guess(line[0], left, above, corner) + error))
    }
  }

  samples
}

fn guess(filter: u8, left: Int, above: Int, corner: Int) -> Int {
  match filter {
    0 => 0
    1 => left
    2 => above
    3 => (left + above) / 2
    4 => [left, above, corner].min_by(near => (left + above - corner - near).abs()) else left
    else => panic("PNG has no such filter")
  }
}

test "each of PNG's filters is undone" {
  first: List<u8> = [0, 10, 10, 10, 10, 50, 11, 20, 10]
  (filter, last_pixel) = each(
    (0, [1, 1, 1, 1]),
    (1, [3, 31, 247, 1]),
    (2, [51, 12, 21, 11]),
    (3, [29, 24, 136, 8]),
    (4, [51, 41, 11, 11]),
  )
  samples = unfilter(first + [u8(filter), 2, 30, 246, 0, 1, 1, 1, 1], 8)
  expect samples[12..].map(sample => Int(sample)) == last_pixel
}
