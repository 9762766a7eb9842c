// The answers that lookups have to give, whether an archive is in memory or in a file.

import io

import /index/timelines { binary_search, moments_around, plain_nearest }
import /merging/plain { records }
import /strikes { Damaged, Nearest, Strike }

// `find` has to ask an archive of `all`, whose records are at `times`.
pub fn expect_binary_search(
  times: [Int],
  all: [u8],
  size: Size,
  find: fn(Int) -> Strike? fails Damaged | io.Error,
) fails Damaged | io.Error {
  for moment in moments_around(times) {
    position = binary_search(times, moment)
    if position == times.size {
      expect find(moment) is none
    } else {
      record = all[position * size..(position + 1) * size]
      expect find(moment) == Strike { position, time: times[position], record }
    }
  }
}

// The answer with a record that's written as "250b".
pub fn strike_at(position: Size, text: Str, offset: i128) -> Nearest {
  record = records(text)
  Nearest { position, time: plain.time_of(record), record, offset }
}

// `find` has to ask an archive of 100a 250b 250c 900d.
pub fn expect_four_strikes(find: fn(Int, u64?) -> Nearest? fails Damaged | io.Error)
    fails Damaged | io.Error {
  expect find(110, none) == strike_at(0, "100a", -10)
  expect find(240, none) == strike_at(1, "250b", 10)
  expect find(900, none) == strike_at(3, "900d", 0)

  // Halfway between two, and just past that.
  expect find(175, none) == strike_at(0, "100a", -75)
  expect find(176, none) == strike_at(1, "250b", 74)
  expect find(575, none) == strike_at(1, "250b", -325)
  expect find(576, none) == strike_at(3, "900d", 324)

  // Beyond either end.
  expect find(-50, none) == strike_at(0, "100a", 150)
  expect find(5000, none) == strike_at(3, "900d", -4100)

  // At the tolerance, and just outside it.
  expect find(260, 10) == strike_at(1, "250b", -10)
  expect find(890, 10) == strike_at(3, "900d", 10)
  expect find(260, 9) is none and find(890, 9) is none
  expect find(250, 0) == strike_at(1, "250b", 0)
  expect find(249, 0) is none and find(251, 0) is none
}

// `find` has to ask an archive of `all`, whose records are at `times`.
pub fn expect_plain_nearest(
  times: [Int],
  all: [u8],
  size: Size,
  find: fn(Int, u64?) -> Nearest? fails Damaged | io.Error,
) fails Damaged | io.Error {
  for moment in moments_around(times) {
    position = plain_nearest(times, moment) else {
      expect find(moment, none) is none
      continue
    }

    (time, record) = (times[position], all[position * size..(position + 1) * size])
    expected = Nearest { position, time, record, offset: i128(time) - moment }
    away = u64(expected.offset.abs())
    expect find(moment, none) == expected and find(moment, away) == expected
    if away > 0 { expect find(moment, away - 1) is none }
  }
}
