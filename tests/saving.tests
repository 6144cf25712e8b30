import bytes { Bytes }
import codec
import runfit { Summary, fit }
import ../sums/moments { Moments }
import ./samples { draw, summarize }

test "a summary that's read back from bytes gives the very same model" (seed: Int) {
  var summary = summarize(draw(seed, 50, z => [z[0] + 3.0 * z[1], 1e12 + z[1], 4.0]), 7)
  summary.add([1.0, F64.nan(), 2.0])

  restored = bytes.try_decode<Summary>(bytes.encode(summary)) else panic("it should read back")
  expect restored.rows() == 50 and restored.skipped == 1
  expect restored == summary and fit(restored, "y") == fit(summary, "y")
}

// The package wrote these for the batch below, before it had weights.
const saved_before_weights = "832f4f8f9099cb841f78af9933a7dff642010104a302d0252084"
  + "e20000000000000000e20000000000003a40e20000000000000000e20000000000002640"
  + "e20000000000000000e20000000000001440a202d0252084"
  + "e20000000000000000e20000000000001040e20000000000000000e2000000000000f83f624179417801"

test "a summary that was saved before there were weights reads back, with every weight 1" {
  var summary = Summary.new(["y", "x"])
  summary.add([1.0, 0.0, 3.0, 1.0, F64.nan(), 9.0, 4.0, 2.0, 8.0, 3.0])

  saved = codec.from_hex(saved_before_weights) else panic("it's hexadecimal")
  restored = bytes.try_decode<Summary>(saved) else panic("it should read back")
  expect restored == summary and restored.total_weight() == 4.0
}

data Forged is Bytes { columns: List<Text>, skipped: Int, moments: Moments }

fn is_accepted(forged: Forged) -> Bool {
  bytes.try_decode<Summary>(bytes.encode(forged)) is not none
}

test "bytes with impossible names, sizes or counts are refused" {
  sound = Forged { columns: ["y", "a"], skipped: 1, moments: Moments.new(2) }
  expect is_accepted(sound)
  expect not is_accepted(Forged { ..sound, columns: ["y"] })
  expect not is_accepted(Forged { ..sound, columns: ["y", "y"] })
  expect not is_accepted(Forged { ..sound, skipped: -1 })
  expect not is_accepted(Forged { ..sound, moments: Moments { ..sound.moments, products: [] } })
  expect not is_accepted(Forged {
    ..sound,
    moments: Moments { ..sound.moments, rows: Int.max_value() },
  })
}
