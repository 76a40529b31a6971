// Makes formats, and records that mostly agree with them.

import sim
import ./deferlog { Format }
import ./helpers
import ./record { Arg }

pub data Sample { text: Text, names: Text, packed: List<u8> }

pub fn Sample.format(self) -> Format { Format { text: @text.bytes, names: @names.bytes } }

fn one_in(count: Int) -> Bool { Sim.below(count) == 0 }

// Each half is drawn apart, since a draw is an Int.
fn any_word() -> u64 { (u64(Sim.below(1 << 32)) << 32) | u64(Sim.below(1 << 32)) }

// It's often at the end of some C type's range, or just past it.
fn any_integer(bits: Int) -> Arg {
  if one_in(12) {
    edge = u64(1) << sim.one_of([7, 8, 15, 16, 31, 32, 63])
    word = sim.one_of([edge - 1, edge, 0 -% edge, 0 -% edge -% 1])
    return if one_in(2) { :signed(Int.wrap(word)) } else { :unsigned(word) }
  }

  n = (any_word() >> (65 - bits)) >> Sim.below(bits)
  if one_in(2) {
    :unsigned(n)
  } else {
    :signed(if one_in(12) { -Int(n) } else { Int(n) })
  }
}

fn any_float() -> Arg {
  measured = F64(Sim.below(2_000_001) - 1_000_000) / sim.one_of([1.0, 8.0, 1e3, 3e6, 7e12, 1e-9])
  :float_bits(if one_in(5) { any_word() } else if one_in(20) { 0 } else { measured.bits() })
}

const long_text = "l'érable à sucre 🍁 est prêt; ".repeat(8)

fn any_string() -> Arg {
  if one_in(12) {
    :null_string
  } else {
    :string(long_text.bytes[..Sim.below(sim.one_of([30, 200]))])
  }
}

// Appends a width or a precision, which may be empty.
fn add_size(edit text: Text, edit args: List<Arg>) {
  if one_in(6) {
    text.add("*")
    args.push(if one_in(20) { any_integer(16) } else { :signed(Sim.below(80) - 30) })
  } else if not one_in(3) {
    text.add(
      if one_in(100) {
        sim.one_of(["65536", "2147483648"])
      } else {
        "{Sim.below(sim.one_of([8, 24, 80]))}"
      }
    )
  }
}

fn add_conversion(edit text: Text, edit args: List<Arg>) {
  text.add("%")
  while one_in(3) { text.add(sim.one_of(["-", "+", " ", "#", "0", "'"])) }
  add_size(edit text, edit args)
  if one_in(2) {
    text.add(".")
    add_size(edit text, edit args)
  }

  (length, bits) = sim.one_of([("hh", 8), ("h", 16), ("", 32), ("l", 64), ("ll", 64), ("z", 64)])
  (ending, arg): (Text, Arg) = match Sim.below(10) {
    0..=3 => (length + sim.one_of(["d", "i", "u", "o", "x", "X"]), any_integer(bits))
    4..=6 => (sim.one_of(["f", "F", "lf", "e", "E", "g", "G", "a", "A"]), any_float())
    7..=8 => ("s", any_string())
    else => if one_in(2) {
      ("c", any_integer(8))
    } else {
      ("p", :pointer(any_word() >> Sim.below(64)))
    }
  }

  text.add(ending)
  args.push(if one_in(40) { sim.one_of([any_float(), any_string(), any_integer(8)]) } else { arg })
}

pub fn any_sample(format_number: u32) -> Sample {
  var text = "", args = List<Arg>()
  for _ in 0..Sim.below(7) {
    text.add(sim.one_of(["", " ", " at ", "%%", "-".repeat(Sim.below(140))]))
    add_conversion(edit text, edit args)
  }

  text.add(if one_in(30) { "%" } else { sim.one_of(["", ".", " 100%%"]) })
  names = List.filled_by(args.size, i => if one_in(60) { sim.one_of([" ", "n0"]) } else { " n{i}" })
  if one_in(30) { args.pop() }
  if one_in(30) { args.push(any_float()) }

  var packed = helpers.packed(8 + 9 * args.size + Sim.below(200), format_number, args)
  if one_in(20) { packed[Sim.below(packed.size)] = u8(Sim.below(8)) }
  if one_in(30) { packed.truncate(Sim.below(packed.size)) }
  Sample { text, names: if one_in(4) { "" } else { names.join(",") }, packed }
}

// Each has its position as its format's number, so their formats make a table.
pub fn any_samples(count: Size) -> List<Sample> {
  List.filled_by(count, number => any_sample(u32(number)))
}

pub fn formats_of(samples: [Sample]) -> List<Format> { samples.map(sample => sample.format()) }

// It's mostly under the text's size, and often just around it.
pub fn any_limit(size: Size) -> Int {
  max(if one_in(4) { size - 2 + Sim.below(4) } else { Sim.below(size + 1) }, 64)
}
