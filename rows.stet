// The vector loops that a copy is made of. Each writes one row, and reads its samples from the
// bytes that a Channel picks out.

import ./format { Channel }

must not panic

// Returns a row's ith sample. Loading its whole group and shifting lets a loop use vectors.
inline fn sample(row: [u8], step: Size, first: Size, i: Size) -> u8 {
  proved require step is 1 | 2 | 4 and first < step and step * (i + 1) <= row.size

  claim result == row[first + i * step]

  match step {
    1 => row[i]
    2 => u8.wrap(row.load_le16(2 * i) >> (8 * first))
    else => u8.wrap(row.load_le32(4 * i) >> (8 * first))
  }
}

// Calls the loop with a constant step, so that each step gets code of its own.
inline fn by_step(channel: Channel, run: fn(Size, Size)) {
  match (channel.step, channel.first) {
    (1, 0) => run(1, 0)
    (2, 0) => run(2, 0)
    (2, 1) => run(2, 1)
    (4, 0..=3) => run(4, channel.first)
    else => panic("no format has such a channel")
  }
}

inline fn mean(a: u8, b: u8) -> u8 { u8((u16(a) + u16(b) + 1) >> 1) }

inline fn mean_of_four(a: u8, b: u8, c: u8, d: u8) -> u8 {
  u8((u16(a) + u16(b) + u16(c) + u16(d) + 2) >> 2)
}

internal simd fn extract(row: [u8], channel: Channel, edit out: [u8]) {
  require channel.step * out.size <= row.size

  claim every i, byte in out { byte == channel.sample(row, i) }

  by_step(channel, (step, first) => {
    used = row[..step * out.size]
    for i in 0..out.size { out[i] = sample(used, step, first, i) }
  })
}

// Writes the mean of each sample and the one below it.
internal simd fn blend(above: [u8], below: [u8], channel: Channel, edit out: [u8]) {
  require channel.step * out.size <= above.size, channel.step * out.size <= below.size

  claim every i, byte in out {
    byte == (channel.sample(above, i) + channel.sample(below, i) + 1) / 2
  }

  by_step(channel, (step, first) => {
    (a, b) = (above[..step * out.size], below[..step * out.size])
    for i in 0..out.size {
      out[i] = mean(sample(a, step, first, i), sample(b, step, first, i))
    }
  })
}

// Writes the mean of each square of four samples, from two rows that have `count` each.
internal simd fn halve(above: [u8], below: [u8], channel: Channel, count: Size, edit out: [u8]) {
  require out.size == (count + 1) / 2
  require channel.step * count <= above.size, channel.step * count <= below.size

  claim every i, byte in out {
    byte == square_mean(above, below, channel, 2 * i, min(2 * i + 1, count - 1))
  }

  pairs = count / 2
  by_step(channel, (step, first) => {
    (a, b) = (above[..step * count], below[..step * count])
    for i in 0..pairs {
      invariant every j in 0..i {
        out[j] == square_mean(above, below, channel, 2 * j, 2 * j + 1)
      }

      out[i] = mean_of_four(
        sample(a, step, first, 2 * i),
        sample(a, step, first, 2 * i + 1),
        sample(b, step, first, 2 * i),
        sample(b, step, first, 2 * i + 1),
      )
    }

    if count % 2 == 1 {
      out[pairs] = mean(sample(a, step, first, count - 1), sample(b, step, first, count - 1))
    }
  })
}

// The mean of two samples in each of two rows, with a half rounded up.
internal spec fn square_mean(
  above: [u8],
  below: [u8],
  channel: Channel,
  left: Int,
  right: Int,
) -> Int {
  (
    channel.sample(above, left) + channel.sample(above, right) + channel.sample(below, left)
      + channel.sample(below, right) + 2
  ) / 4
}

// Writes each sample twice, or the last one once if `out` has an odd size.
internal simd fn double(row: [u8], channel: Channel, edit out: [u8]) {
  require channel.step * ((out.size + 1) / 2) <= row.size

  claim every i, byte in out { byte == channel.sample(row, i / 2) }

  pairs = out.size / 2
  by_step(channel, (step, first) => {
    used = row[..step * pairs]
    for i in 0..pairs {
      invariant every j in 0..2 * i { out[j] == channel.sample(row, j / 2) }

      out.store_le16(2 * i, u16(sample(used, step, first, i)) * 0x0101)
    }

    if out.size % 2 == 1 { out[2 * pairs] = sample(row, step, first, pairs) }
  })
}

internal simd fn interleave(evens: [u8], odds: [u8], edit out: [u8]) {
  require odds.size == evens.size, out.size == 2 * evens.size

  claim every i, byte in out {
    byte == if i % 2 == 0 { evens[i / 2] } else { odds[i / 2] }
  }

  for i in 0..evens.size { out.store_le16(2 * i, u16(evens[i]) | (u16(odds[i]) << 8)) }
}

// Turns UV into VU, or YUYV into UYVY, or back.
internal simd fn swap_pairs(row: [u8], edit out: [u8]) {
  require out.size == row.size, row.size % 2 == 0

  claim every i, byte in out {
    byte == if i % 2 == 0 { row[i + 1] } else { row[i - 1] }
  }

  for i in 0..row.size / 2 { out.store_le16(2 * i, row.load_le16(2 * i).swap_bytes()) }
}
