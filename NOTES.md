# Notes

## Open questions
None.

## Rules that must always hold
1. A pointer reaches only the object that it came from, even when its address is inside another.
2. An object that has been freed, or has gone out of scope, is never used or freed again.
3. Copying bytes never changes whether they were initialized, or where a pointer came from.
4. A program never branches on an uninitialized value.
5. A valid use of memory is never stopped, and the run stops at the first invalid one.
6. Every block that's still unfreed at a normal exit is listed once, and nothing else is.
7. A report names the lines that really created, freed and touched each object that it draws.
8. A pointer that came through an array field reads and writes only inside that field, and nothing
   that's done to a pointer lets it reach more than it did.
9. Copying a pointer never changes what it may reach.
10. A block that's reported lost was reachable until the step that's named, and is never used or freed
    afterward.
11. Every unfreed block is listed in exactly one group, and is called still reachable exactly when it is.
12. The calls that a report names were really under way.
13. After `realloc`, the block has exactly the size that was asked for, and begins with the old contents
    as far as they fit.
14. A program that resizes one block many times, and frees the last result, leaves nothing unfreed.
15. A new block or variable is wholly uninitialized, and so is the part that `realloc` adds, whatever was
    in that memory before.
16. After `realloc`, every pointer to the old block is stale, however little its size changed.

## Other rules
- Globals start uninitialized, unlike C's. Their initializers run in order, before `main`.
- A variable in a loop's body is a new object each time around.
- Printing an uninitialized value, or using it as an address, a size, a divisor or a shift, stops the
  run. Copying it and computing with it don't.
- Arithmetic with any uninitialized byte gives a wholly uninitialized result, even `x * 0` or `x & 255`.
- `a && b` and `a || b` branch on `a` only. An uninitialized `b` makes the result uninitialized.
- A pointer keeps its origin if all eight of its bytes are copied in order, by any types. Computing
  with one of them loses it, and so does a cast between a pointer and a number. A cast from one type
  of number to another is just a copy.
- A pointer that's made through a structure's field of array type is held to that field's bytes for as
  long as it keeps its origin, and holds add up. Nothing else adds a hold. `free`, `realloc`,
  comparing and subtracting ignore them.
- A pointer that's pieced together from two pointers to one object keeps that origin if each byte is
  in its place, unless they may reach different bytes. Only the object's bytes count, and not which
  fields they came through: a field that covers the whole object is as good as no hold, and two
  pointers whose holds leave them nothing are alike. That's the same after the object has ended.
- Only a pointer's final address counts, even if it wrapped around. In an array of `int`, `a[1 << 61]`
  is `a[0]`.
- A report names one array field that the use ran out of, and of fields that lie one inside another,
  the innermost that has any of the object's bytes. A use that's outside the object is put down to the
  object alone if the field goes on that far, or covers none of the object.
- A pointer that's moved to address 0 keeps its origin. It equals null, but freeing it stops the run.
- `==` and `!=` compare addresses, and are allowed on any two pointers of one type, even stale ones.
- Alignment isn't checked, and memory can be read as any type.
- `memcopy` and `memfill` of 0 bytes do nothing, whatever their pointers are.
- A `memcopy` reads before it writes, so one that's stopped at its target has still read its source.
  A `print` that's stopped prints none of its arguments.
- `alloc` never returns null. A block takes a multiple of 16 bytes of the heap, and a freed block's
  address goes to the next one that takes as much. Globals and literals are in the heap too.
- `realloc` checks its pointer as `free` does, and then its count and the room as `alloc` does. One
  that's stopped reads, frees and creates nothing.
- A `realloc` shows as a read of the kept bytes and "freed" in the old block's history, and as "created"
  and a write in the new one's. If it keeps no bytes, there's no read or write. An uninitialized byte
  that it keeps is still traced to the block where it began.
- A `realloc` is one step. The pointers that it keeps haven't gone, and those that it cuts off went when
  the old block "was freed with its pointer inside".
- A function can't be named `realloc`. Anything else can, even a global or a constant, which can't have
  the name of any other built-in function.
- A call takes 16 bytes of the stack, and more for its variables and for the values that its caller
  has worked out but not yet used, such as earlier arguments. Each of those takes at least 8.
- A block counts as unfreed even if a variable still points to it. A stopped run lists no leaks.
- An unfreed block is reachable while any byte of a pointer that came from it is in a live variable or
  global, a reachable block or a waiting value. It's lost at the step that leaves it unreachable.
- A step is one operation, such as a read, an operator, a store, a `free` or a whole `memcopy`, and it
  uses up its operands. Variables that end together go newest first, a step each, while their function's
  call is still under way. Returning from `main` ends its variables, and `exit()` ends nothing.
- Losses are grouped by their line and the set of lines of the calls under way, in the order of each
  group's first loss. The start of `main` isn't a call from any line. Heads come first and then the
  others, each oldest first. Blocks that are still reachable are the last group.
- A pointer hasn't gone if what's written over it has a byte from the same block, and a value is kept if
  any of its bytes from that block is stored. So `alloc(N).next = alloc(N);` has one head.
- If one step both overwrites a block's pointer and uses up another, as `memcopy(&p, p, 8)` does, the
  entry says that it was overwritten. A block's pointer to itself is never the one that's named.
- A variable or a head leads to a block through unfreed blocks only, and not through another variable.
  Globals are older than all variables.
- Ten leaks are drawn at most: the first of each group, and then the others, both in the report's order.
  The rest get a line each.
- In a drawing of a block, "created" and "freed" are each followed by the calls that were under way.
- A history has one entry for each line and kind of use, in the order that each last happened.
- A variable ends at the `}`, `break`, `continue` or `return` that leaves its block. A `for` loop's
  own variable ends at the loop's `}`, even after a `break`, unless a `return` leaves the loop.
- A use that's spread over several lines is at the line where it begins. A variable or a parameter is
  created, and gets its first value, at the line of its name.
- Operands and arguments are worked out from left to right, and an assignment's target before its
  value. The items of a `{ }` list are all worked out first, and then stored from the last to the first.
- A drawing of more than 16 rows shows just those near the ends and the marked bytes.
- A constant, or a structure that's held by value in another, has to be defined above that use.
- An object is smaller than 4 GiB. Text that nests more than 1,000 levels deep is refused, and each
  operator in a chain counts as a level. A variable's type has that limit even if it isn't written.
