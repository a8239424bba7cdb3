// A checked program, as instructions for a machine with a stack of values.
import ./arithmetic { Operator }
import ./holds { ArrayField }
import ./pointers { ObjectSize }
import ./source { Span }
import ./types { Layouts, Type }
import ./values { Shape }

pub type Format = decimal | character | address | text

// A comment lists the operands that an operation pops, with the top of the stack last.
pub type Op =
  | push(Int)
  | duplicate
  | discard
  | declare(site: Int)
  | end_locals(first_slot: Int)
  | local(slot: Int)  // Pushes a pointer to that variable.
  | static(index: Int)
  | initialize(offset: Int, Shape)  // value, pointer
  | load(Shape)                     // pointer
  | store(Shape)                    // pointer, value
  | part_of(start: Int, Shape)      // value
  | binary(Operator)                // left, right
  | advance(stride: Int)            // pointer, count
  | hold(ArrayField)                // pointer, which is at the start of that field
  | check_related                   // Looks at two pointers, and leaves them there.
  | drop_origin                     // value
  | jump(Int)
  | jump_unless(Int)    // condition
  | call(routine: Int)  // its arguments
  | leave
  | missing_result
  | allocate(site: Int)                   // count
  | reallocate(site: Int)                 // pointer, count
  | free                                  // pointer
  | copy_bytes                            // to, from, size
  | fill                                  // to, byte, size
  | print(List<Format>, ends_line: Bool)  // a value for each format
  | exit

// A call pops none, since its arguments wait until they're stored in the parameters.
pub fn Op.operands_popped(self) -> Size {
  match self {
    :push(_) | :duplicate | :local(_) | :static(_) | :check_related | :jump(_) => 0
    :declare(_) | :end_locals(_) | :call(_) | :leave | :missing_result | :exit => 0
    :discard | :load(_) | :part_of(..) | :hold(_) | :drop_origin | :jump_unless(_) => 1
    :allocate(_) | :free => 1
    :initialize(..) | :store(_) | :binary(_) | :advance(_) | :reallocate(_) => 2
    :copy_bytes | :fill => 3
    :print(formats, _) => formats.size
  }
}

pub data Instruction { op: Op, span: Span }

// A place in the text that makes objects, with what a report needs to describe them. An `alloc`
// or a `realloc` has no name, and its type and size are those of one item.
pub data Site { name: Text, type: Type, size: ObjectSize, alignment: Int, span: Span }

// An object that lasts for the whole run: a global variable, or a string literal with these bytes.
pub data Static { site: Int, literal: List<u8>? }

// A function, whose first instruction is at `entry`.
pub data Routine { name: Text, span: Span, parameters: List<Type>, returns: Type?, entry: Int = 0 }

pub data FieldName { structure: Text, field: Text }

// A run starts at the first instruction.
pub data Program {
  code: List<Instruction> = [],
  sites: List<Site> = [],
  statics: List<Static> = [],
  routines: List<Routine> = [],
  array_fields: Set<FieldName> = Set(),
  layouts: Layouts = Layouts.new(),
}
