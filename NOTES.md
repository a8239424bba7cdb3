# Notes

## Open questions
- SPEC.md doesn't say what else, besides a branch, may not use an uninitialized value. Copying it and
  computing with it are allowed. Using it as an address, a size, a divisor or a shift, and printing
  it, stop the run, since a real machine would branch on it there.
- Is a field of a structure an object of its own? Here it isn't: the object is the whole variable or
  block, so running off an array field into the next field isn't stopped.

## Rules that must always hold
1. A pointer reaches only the object that it came from, even when its address is inside another.
2. An object that has been freed, or has gone out of scope, is never used or freed again.
3. Copying bytes never changes whether they were initialized, or where a pointer came from.
4. A program never branches on an uninitialized value.
5. A valid use of memory is never stopped, and the run stops at the first invalid one.
6. Every block that's still unfreed at a normal exit is listed once, and nothing else is.
7. A report names the lines that really created, freed and touched each object that it draws.
