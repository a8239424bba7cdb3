# Notes

## Rules that must always hold
1. A pointer reaches only the object that it came from, even when its address is inside another. If it
   came through an array field, it reads and writes only inside that field. Nothing that's done to a
   pointer lets it reach more than it did.
2. An object that has been freed, or has gone out of scope, is never used or freed again. That includes
   the old block after a `realloc`, however little its size changed.
3. Copying bytes never changes whether they were initialized, where a pointer came from or what it may
   reach.
4. A new block or variable is wholly uninitialized, and so is the part that `realloc` adds, whatever was
   in that memory before.
5. A program never branches on an uninitialized value.
6. A valid use of memory is never stopped, and the run stops at the first invalid one.
7. After `realloc`, the block has exactly the size that was asked for, and begins with the old contents
   as far as they fit. However often a block is resized, freeing the last result leaves none of it unfreed.
8. Every block that's still unfreed at a normal exit is listed once, in one group, and nothing else is.
   It's called still reachable exactly when it is.
9. A block that's reported lost was reachable until the step that's named, and is never used or freed
   afterward.
10. A report names the lines that really created, freed and touched each object that it draws, and the
    calls that it names were really under way.

## Other rules
- Globals start uninitialized, unlike C's. Their initializers run in order, before `main`.
- A variable in a loop's body is a new object each time around.
- Arithmetic with any uninitialized byte gives a wholly uninitialized result, even `x * 0` or `x & 255`.
- `a && b` and `a || b` branch on `a` only. An uninitialized `b` makes the result uninitialized.
- A pointer keeps its origin if all eight of its bytes are copied in order, by any types, and a cast from
  one type of number to another is just a copy. Computing with one of the bytes loses the origin.
- When a pointer is pieced together from two, whether they may reach the same bytes goes only by the
  object's bytes, and not by which fields they came through. A field that covers the whole object is as
  good as no hold, and two pointers whose holds leave them nothing are alike. That's the same after the
  object has ended.
- Only a pointer's final address counts, even if it wrapped around. In an array of `int`, `a[1 << 61]`
  is `a[0]`.
- A report names one array field that the use ran out of, and of fields that lie one inside another,
  the innermost that has any of the object's bytes. A use that's outside the object is put down to the
  object alone if the field goes on that far, or covers none of the object.
- A pointer that's moved to address 0 keeps its origin. It equals null, but freeing it stops the run.
- `==` and `!=` compare addresses, and are allowed on any two pointers of one type, even stale ones.
- Alignment isn't checked, and memory can be read as any type.
- `memcopy` and `memfill` of 0 bytes do nothing, whatever their pointers are.
- A `memcopy` reads before it writes, so one that's stopped at its target has still read its source.
  A `print` that's stopped prints none of its arguments.
- `alloc` never returns null. A block takes a multiple of 16 bytes of the heap, and a freed block's
  address goes to the next one that takes as much. Globals and literals are in the heap too.
- An uninitialized byte that `realloc` keeps is still traced to the block where it began.
- No function can have the name of a built-in one. Nor can a global or a constant, unless the name is
  `realloc`. Anything else can. `alloc` and `sizeof` are keywords, so nothing can have those names.
- A call takes 16 bytes of the stack, and more for its variables and for the values that its caller
  has worked out but not yet used, such as earlier arguments. Each of those takes at least 8.
- The step that loses a block is one operation, such as a read, an operator, a store, a `free`, a
  `realloc` or a whole `memcopy`, and it uses up its operands. Variables that end together go newest
  first, a step each, while their function's call is still under way.
- The pointers that a `realloc` keeps haven't gone, and those that it cuts off went when the old block
  "was freed with its pointer inside".
- In a group of leaks, the heads are listed oldest first, and so are the others. For grouping, the start
  of `main` isn't a call from any line.
- A pointer hasn't gone if what's written over it has a byte from the same block, and a value is kept if
  any of its bytes from that block is stored. So `alloc(N).next = alloc(N);` has one head.
- If one step both overwrites a block's pointer and uses up another, as `memcopy(&p, p, 8)` does, the
  entry says that it was overwritten. A block's pointer to itself is never the one that's named.
- A variable or a head leads to a block through unfreed blocks only, and not through another variable.
  Globals are older than all variables.
- In a drawing of a block, "created" and "freed" are each followed by the calls that were under way.
- A history's entries are in the order that each last happened.
- A variable ends at the `}`, `break`, `continue` or `return` that leaves its block. A `for` loop's
  own variable ends at the loop's `}`, even after a `break`, unless a `return` leaves the loop.
- A use that's spread over several lines is at the line where it begins. A variable or a parameter is
  created, and gets its first value, at the line of its name.
- Operands and arguments are worked out from left to right, and an assignment's target before its
  value. The items of a `{ }` list are all worked out first, and then stored from the last to the first.
- A drawing of more than 16 rows shows just those near the ends and the marked bytes.
- A constant, or a structure that's held by value in another, has to be defined above that use.
- An object is smaller than 4 GiB. Text that nests more than 1,000 levels deep is refused, and each
  operator in a chain counts as a level. A variable's type has that limit even if it isn't written.
