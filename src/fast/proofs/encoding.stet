// Why the lengths that vectors work out are the prices of lists.stet.
part of encoding

spec fn lane_length(error: Offset, axis: keys.Axis, code: VectorCode) -> u32 {
  if axis >= code.axes or code.orders[axis] > max_order { return 0 }
  codes.short_signed(folded(lane_of(error, axis)), code.orders[axis]).1
}

spec fn lanes_length(error: Offset, code: VectorCode) -> u32 {
  lane_length(error, 2, code) +% (lane_length(error, 1, code) +% lane_length(error, 0, code))
}

proof fn lane_is_price(error: Offset, axis: keys.Axis, code: VectorCode) {
  require is_small(error), code.orders[axis] <= max_order
  claim if axis < code.axes {
    lane_length(error, axis, code)
      == codes.signed_bits(keys.component(error, axis), code.orders[axis])
  }

  value = keys.component(error, axis)
  prove leb128.zigzag(value) <= codes.max_short
}

proof fn lanes_add_up(error: Offset, code: VectorCode) {
  require every axis in 0..3 { code.orders[axis] <= max_order }
  claim if is_small(error) {
    lanes_length(error, code) == code.price(keys.displacement(error))
  }

  if is_small(error) { lane_is_price(error, 0, code) }
}

proof fn kept_code_is_right(error: Offset, bits: u64, code: VectorCode, longest: Int) {
  require longest <= max_code_bits, every axis in 0..3 { code.orders[axis] <= max_order }

  spec length = lanes_length(error, code)
  claim is_coded(
    if length <= longest and error != unfit { code_of(bits, length) } else { 0 },
    error,
    code,
    longest,
  )

  lanes_add_up(error, code)
}
