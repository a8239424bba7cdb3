// The binary operators, on 64-bit numbers that wrap around.
import ./pointers { Pointer }
import ./values { Value, origin_of }

pub table Operator | symbol: Str | precedence: Int {
  equal            | "=="        | 3
  not_equal        | "!="        | 3
  less             | "<"         | 3
  at_most          | "<="        | 3
  greater          | ">"         | 3
  at_least         | ">="        | 3
  bit_or           | "|"         | 4
  bit_xor          | "^"         | 5
  bit_and          | "&"         | 6
  shift_left       | "<<"        | 7
  shift_right      | ">>"        | 7
  add              | "+"         | 8
  subtract         | "-"         | 8
  multiply         | "*"         | 9
  divide           | "/"         | 9
  remainder        | "%"         | 9
}

pub fn Operator.is_comparison(self) -> Bool { @precedence == Operator.equal.precedence }

pub type BadOperand = zero_divisor | bad_shift(Int)

pub fn BadOperand.message(self) -> Text {
  match self {
    :zero_divisor => "the divisor is 0"
    :bad_shift(bits) => "a shift has to be by 0 to 63 bits, and this one is by {bits}"
  }
}

pub fn Operator.apply(self, left: Int, right: Int) -> Int {
  claim never panics

  if self is :divide | :remainder and right == 0 { fail BadOperand.zero_divisor }
  if self is :shift_left | :shift_right and not 0 <= right < 64 { fail BadOperand.bad_shift(right) }
  match self {
    :equal => Int(left == right)
    :not_equal => Int(left != right)
    :less => Int(left < right)
    :at_most => Int(left <= right)
    :greater => Int(left > right)
    :at_least => Int(left >= right)
    :bit_or => left | right
    :bit_xor => left ^ right
    :bit_and => left & right
    :shift_left => left <<% right
    :shift_right => left >> right
    :add => left +% right
    :subtract => left -% right
    :multiply => left *% right
    :divide => if right == -1 { 0 -% left } else { left / right }
    :remainder => if right == -1 { 0 } else { left % right }
  }
}

pub fn combine(operator: Operator, left: Value, right: Value) -> Value {
  // Arithmetic can't make an uninitialized value look initialized, and never gives an origin.
  claim if succeeds {
    result.has_blank() == (left.has_blank() or right.has_blank())
  }

  claim if succeeds { not result.carries_any_origin() }

  // Only a divisor or a shift can stop the run, and one that's uninitialized always does.
  claim if operator is :divide | :remainder | :shift_left | :shift_right {
    if right.has_blank() { fails }
  } else {
    succeeds
  }

  // Whether these work depends on the right operand alone, so that can't be left unknown.
  if operator is :divide | :remainder | :shift_left | :shift_right {
    _ = operator.apply(0, right.known())
  }

  if (left.first_blank() else right.first_blank()) is some(blank) { return blank.spread() }
  :number(operator.apply(left.known(), right.known()))
}

// Moves a pointer by `count` steps of `stride` bytes. It may go anywhere, until it's used.
pub fn advance(pointer: Value, count: Value, stride: Int) -> Value {
  claim result.has_blank() == (pointer.has_blank() or count.has_blank())

  // Wherever it goes, it keeps its origin and its hold, and it gets neither from the count.
  claim if not count.has_blank() and pointer is :pointer(_, origin, hold) {
    result is :pointer(_, kept, kept_hold) and kept == origin and kept_hold == hold
  }

  claim if not count.has_blank()
      and pointer is :pointer(from, _, _)
      and result is :pointer(to, _, _) {
    to == from +% count.known() *% stride
  }

  claim if count.has_blank() or pointer is not :pointer(..) { not result.carries_any_origin() }

  address = (pointer.known() +% count.known() *% stride) catch blank { return blank.spread() }
  match pointer {
    :pointer(_, origin, hold) => :pointer(address, origin, hold)
    :number(_) => :number(address)
    :mixed(_, read_from) => :mixed(Value.number(address).encode(:pointer), read_from)
  }
}

// Two pointers were ordered or subtracted, but they come from different objects.
pub data Unrelated { left: Pointer, right: Pointer }

pub fn check_related(left: Value, right: Value) {
  claim fails
    == (not left.has_blank() and not right.has_blank() and origin_of(left) != origin_of(right))

  // If either is uninitialized, then so is the answer, and that's caught where it's used.
  pair = (Unrelated { left: left.known_pointer(), right: right.known_pointer() }) catch _ { return }
  if pair.left.origin != pair.right.origin { fail pair }
}
