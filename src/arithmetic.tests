import ./pointers { ObjectId, Region }
import ./values { Uninitialized }

fn unknown() -> Value {
  Uninitialized {
    source: Region { object: ObjectId(1), start: 0, size: 1 },
    read_from: none,
  }.spread()
}

test "numbers wrap around, and division rounds toward 0" {
  expect Operator.add.apply(Int.max_value(), 1) == Int.min_value()
  expect Operator.divide.apply(Int.min_value(), -1) == Int.min_value()
  expect Operator.remainder.apply(Int.min_value(), -1) == 0
  expect Operator.divide.apply(-7, 2) == -3 and Operator.remainder.apply(-7, 2) == -1
  expect Operator.shift_right.apply(-8, 1) == -4
  expect Operator.shift_left.apply(3, 63) == Int.min_value()
}

test "each operator, on operands that are less, equal and greater" {
  results = Operator.all.map(operator => {
    "{operator.symbol} {operator.apply(5, 6)} {operator.apply(6, 6)} {operator.apply(6, 5)}"
  })

  expect results.join(", ")
    == "== 0 1 0, != 1 0 1, < 1 0 0, <= 1 1 0, > 0 0 1, >= 0 1 1, "
      + "| 7 6 7, ^ 3 0 3, & 4 6 4, << 320 384 192, >> 0 0 0, "
      + "+ 11 12 11, - -1 0 1, * 30 36 30, / 0 1 1, % 5 0 1"
}

test "a divisor or a shift has to be known and in range" {
  expect combine(:divide, unknown(), :number(0)) fails BadOperand.zero_divisor
  expect combine(:remainder, :number(1), unknown()) fails Uninitialized { .. }
  expect combine(:shift_left, :number(1), :number(64)) fails BadOperand.bad_shift(64)
  expect combine(:shift_right, :number(1), :number(-1)) fails BadOperand.bad_shift(-1)
}

test "computing with an uninitialized value is allowed, and gives another" {
  expect combine(each(Operator.all), unknown(), :number(1)).first_blank() is not none
  expect advance(:pointer(0x1000, ObjectId(1), none), unknown(), 8).first_blank() is not none
}

test "only pointers with the same origin are related" {
  first = Value.pointer(0x1000, ObjectId(1), none)
  expect check_related(first, advance(first, :number(100), 8)) succeeds
  expect check_related(first, :pointer(0x1000, ObjectId(2), none)) fails Unrelated { .. }
  expect check_related(first, unknown()) succeeds
  expect check_related(:number(0), :number(0)) succeeds
}
