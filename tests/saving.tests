import bytes { Bytes }
import codec
import runfit { Options, Summary, fit }
import ../sums/moments { Moments }
import ../sums/removed { Removed }
import ./samples { draw }
import ./summaries { read_back, summarize, withdrawing }

test "a summary that's read back from bytes gives the very same model" (seed: Int) {
  var summary = summarize(draw(seed, 50, z => [z[0] + 3.0 * z[1], 1e12 + z[1], 4.0]), 7)
  summary.add([1.0, F64.nan(), 2.0])
  if each(false, true) { summary = withdrawing(summary, [900.0, 1e12, 5.0]) }

  restored = read_back(summary)
  expect restored.rows() == 50 and restored.skipped == 1

  options = Options { leave_out_lost: true }
  expect fit(restored, "y", options) == fit(summary, "y", options)
}

// The package wrote these for the batch below, before it had weights.
const saved_before_weights = "832f4f8f9099cb841f78af9933a7dff642010104a302d0252084"
  + "e20000000000000000e20000000000003a40e20000000000000000e20000000000002640"
  + "e20000000000000000e20000000000001440a202d0252084"
  + "e20000000000000000e20000000000001040e20000000000000000e2000000000000f83f624179417801"

test "a summary that was saved before there were weights reads back, with every weight 1" {
  var summary = Summary.new(["y", "x"])
  summary.add([1.0, 0.0, 3.0, 1.0, F64.nan(), 9.0, 4.0, 2.0, 8.0, 3.0])

  restored = from_hex(saved_before_weights)
  expect restored == summary and restored.total_weight() == 4.0
}

// And it wrote these for the same batch with weights, before anything could be taken out.
const saved_with_weights = "832f4f8f9099cb851f78af9933a719cedff642010104a302d0252084"
  + "e20000000000000000e20000000000f04440e20000000000000000e20000000000c03040"
  + "e20000000000000000e20000000000001e4082d0252084e20000000000000000e20000000000002040a202d0252084"
  + "e20000000000000000e20000000000801140e20000000000000000e2000000000000fc3f624179417801"

fn from_hex(hex: Str) -> Summary {
  saved = codec.from_hex(hex) else panic("it's hexadecimal")
  bytes.try_decode<Summary>(saved) else panic("it should read back")
}

test "a summary that an older package saved can be on either side of a take-out" {
  (hex, weights) = each(
    (saved_before_weights, [1.0, 1.0, 1.0, 1.0, 1.0]),
    (saved_with_weights, [1.0, 2.0, 1.0, 3.0, 2.0]),
  )

  var first = Summary.new(["y", "x"]), rest = Summary.new(["y", "x"])
  first.add([1.0, 0.0])
  rest.add_weighted([3.0, 1.0, F64.nan(), 9.0, 4.0, 2.0, 8.0, 3.0], weights[1..])

  var as_holder = from_hex(hex), as_part = copy first
  as_holder.take_out(first)
  as_part.merge(rest)
  as_part.merge(rest)
  as_part.take_out(from_hex(hex))

  expected = fit(rest, "y", Options { required: ["x"] }).terms[0].coefficient
  for summary in [as_holder, as_part] {
    expect summary.rows() == 3 and summary.skipped == 1
    expect summary.total_weight() == rest.total_weight()
    expect fit(summary, "y", Options { required: ["x"] }).term("x") is some(term)
      and term.coefficient.is_near(expected, 1e-13)
  }
}

data Forged is Bytes { columns: List<Text>, skipped: Int, moments: Moments }

fn is_accepted(forged: Forged) -> Bool {
  bytes.try_decode<Summary>(bytes.encode(forged)) is not none
}

test "bytes with impossible names, sizes or counts are refused" {
  sound = Forged { columns: ["y", "a"], skipped: 1, moments: Moments.new(2) }
  expect is_accepted(sound)
  expect not is_accepted(Forged { ..sound, columns: ["y"] })
  expect not is_accepted(Forged { ..sound, columns: ["y", "y"] })
  expect not is_accepted(Forged { ..sound, skipped: -1 })
  expect not is_accepted(Forged { ..sound, moments: Moments { ..sound.moments, products: [] } })
  expect not is_accepted(Forged {
    ..sound,
    moments: Moments { ..sound.moments, rows: Int.max_value() },
  })

  removed = Removed { weight: 1.0, means: sound.moments.means, lengths: [1.0] }
  expect not is_accepted(Forged { ..sound, moments: Moments { ..sound.moments, removed } })
}
