import big
import sim
import ./plain/field as plain
import ./plain/template { FloatLetter }
import ./styles { any_style, expect_field, plainly }

fn expect_float(bits: u64, style: Style) {
  for index, notation in Notation.all {
    letter = FloatLetter((if style.is_upper { "FEGA" } else { "fega" })[index])
    expected = plain.float(bits, letter, plainly(style))
    expect_field(expected, style, (edit out, at) => exactly(edit out, at, bits, notation, style))
    expect_field(expected, style, (edit out, at) => match notation {
      :fixed => fixed(edit out, at, bits, style)
      :exponent | :general => rounded(edit out, at, bits, notation, style)
      :hex => exactly(edit out, at, bits, notation, style)
    })
  }
}

test "any bits are written as the plain version writes them" (bits: u64) {
  expect_float(bits, any_style())
  expect_float(bits *% 0x9e37_79b9_7f4a_7c15, any_style())
}

test "so are ties, and the doubles on each side of one" (count: u32, step: u8) {
  tie = F64(count) / F64(u64(1) << Sim.below(12)) * sim.one_of([1.0, 5.0, 1e3, 5e8])
  expect_float(tie.bits() +% u64(step % 3) -% 1, any_style())
}

test "so are the edges" {
  x = each(0.0, 0.5, 0.05, 9.5, 999_999.5, 0.000_099_999_95, 1e22, 5e-324, F64.max_value())
  for precision in [-1, 0, 1, 5, 12, 13, 17, 1100] {
    for is_alternate in [false, true] {
      expect_float(x.bits(), Style { precision: i32(precision), is_alternate })
    }
  }
}

test "so are infinities and NaNs, which zeros never pad" {
  bits: u64 = each(0x7ff0_0000_0000_0000, 0xfff0_0000_0000_0000, 0xfff8_0000_0000_0001)
  expect_float(bits, Style { width: 8, padding: :zeros, is_upper: each(false, true) })
}

test "so are numbers of every size that 128 bits might do for" (seed: u64) {
  sign_and_fraction = (seed *% 0x9e37_79b9_7f4a_7c15) & 0x800f_ffff_ffff_ffff
  expect_float(sign_and_fraction | (u64(1023 - 110 + Sim.below(190)) << 52), any_style())
}

test "so are powers of ten, and the doubles on each side of one" {
  power = "1e{each(-323..=308)}".to_float() else panic("it's a number")
  for bits in [power.bits() - 1, power.bits(), power.bits() + 1] {
    for precision in [0, 3, 15, 16, 17, 19] {
      expect_float(bits, Style { precision: i32(precision) })
    }
  }
}

test "each far scale is its power of ten, rounded down" {
  for index, scale in far_scales {
    // 10^power * 2^shift is a fraction whose parts are products of 2s and 10s.
    power = 28 * index - 308
    (two, ten) = (big.Integer.from_int(2), big.Integer.from_int(10))
    above = ten.pow(max(power, 0)).mul(two.pow(max(Int(scale.shift), 0)))
    below = ten.pow(max(-power, 0)).mul(two.pow(max(-Int(scale.shift), 0)))
    quotient = above.div_rounded(below, :floor) else panic("it is not 0")
    expect "{quotient}" == "{scale.mantissa}" and scale.mantissa.leading_zeros() == 0
  }
}
