// Makes constant tables. They're arrays, since a hot loop would spend a register, or a slot on the
// stack, on the address of a List's items.

// `blank` is any value, and is overwritten.
pub fn tabulate<T: Plain, n>(blank: T, item_at: fn(Int) -> T) -> [T; n] {
  var items = [blank; n]
  for index in 0..n { items[index] = item_at(index) }
  items
}
