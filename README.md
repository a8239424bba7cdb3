# Tether

Tether is a small C-like language for learning systems programming. Its machine remembers which bytes
have been written, and each pointer's *origin*, which is the object that it came from. An *object* is a
variable, a string literal or a *block* of the heap. Where a broken C program would seem to work, Tether
stops at the first invalid use of memory, draws the objects involved, and names the lines that created,
touched and freed them.

## Building it and running a program
Tether is written in Stet, so you need the `stet` command. From this folder, build the tool, and then
give it a program. This one builds a linked list, prints it and frees it.

```
$ stet build -o tmp/tether
```
```
$ tmp/tether examples/list.tet
1
4
9
16
25
```

Each of the other programs in examples/ makes a different mistake. This is examples/stale.tet, which
uses a block after freeing it.

```
// In C this would seem to work, and would quietly give Bo's account Ann's money.
struct Account { id: i32, balance: int }

fn main() {
  var ann = alloc(Account);
  ann.id = 1;
  free(ann);

  var bo = alloc(Account);
  bo.id = 2;
  bo.balance = 0;
  print("same address: ", ann == bo);
  ann.balance = 500;
}
```
```
$ tmp/tether examples/stale.tet
same address: 1
examples/stale.tet:13: use after free
  13 │   ann.balance = 500;
     │   ^^^^^^^^^^^

This writes 8 bytes at 0x110018, through a pointer that came from block #1.
That block was freed at line 7.
Some of that memory belongs to block #2, but a pointer can reach only its own object.

block #1: Account, 16 bytes at 0x110010, freed
           ┌─────────────────────────┐
  0x110010 │ xx xx xx xx             │ .id
  0x110014 │ xx xx xx xx             │ padding
  0x110018 │ xx xx xx xx xx xx xx xx │ .balance
           │ ^^ ^^ ^^ ^^ ^^ ^^ ^^ ^^ │ ← this write
           └─────────────────────────┘
  line 5  created          var ann = alloc(Account);
  line 6  wrote bytes 0-3  ann.id = 1;
  line 7  freed            free(ann);

block #2: Account, 16 bytes at 0x110010
           ┌─────────────────────────┐
  0x110010 │ 02 00 00 00             │ .id = 2
  0x110014 │ ?? ?? ?? ??             │ padding
  0x110018 │ 00 00 00 00 00 00 00 00 │ .balance = 0
           │ ^^ ^^ ^^ ^^ ^^ ^^ ^^ ^^ │ ← the same addresses
           └─────────────────────────┘
  line 9   created           var bo = alloc(Account);
  line 10  wrote bytes 0-3   bo.id = 2;
  line 11  wrote bytes 8-15  bo.balance = 0;
```

In a drawing, `??` is an uninitialized byte, and `xx` is one that no longer exists.

The program's output goes to standard output, and the report goes to standard error. The exit code is 0
for a clean run, 1 if the run was stopped, 2 if it couldn't start, 3 if it left blocks unfreed, and
4 if its output couldn't be written.

## The language
A program is a list of `struct`, `const`, `var` and `fn` declarations, and starts at `fn main()`.

| | |
|-|-|
| Numbers | `byte` (0 to 255), `i32` and `int` (64 bits), written `42`, `0xff` or `'a'` |
| Other types | `*T`, `[N]T` and `struct Node { value: int, next: *Node }`, laid out as in C, low byte first |
| Variables | `var x: int;` (uninitialized), `var x = 1;`, `var a: [2]int = {1, 2};`, `var n: Node = {1, null};` |
| Constants | `const N = 4 * sizeof(Node);` |
| Functions | `fn add(a: int, b: int) -> int { return a + b; }` |
| Statements | `x = e;`, `x += e;` and the like, `if c { } else if d { } else { }`, `while c { }`, `for var i = 0; i < n; i += 1 { }`, `break;`, `continue;`, `return;`, `{ }` |
| Pointers | `&x`, `*p`, `p[i]`, `p + n`, `p - q`, `p.field`, `p as *byte`, `p as int`, `null` |
| Operators, tightest first | unary `- ~ ! * &`, `as`, `* / %`, `+ -`, `<< >>`, `&`, `^`, `\|`, comparisons, `&&`, `\|\|` |
| The heap | `alloc(T)`, `alloc(T, count)`, `realloc(p, count)`, `free(p)` |
| Bytes | `memcopy(to, from, size)`, whose ranges may overlap, and `memfill(to, byte, size)` |
| Output | `print(a, b, …)` ends the line and `write(a, b, …)` doesn't. A `*byte` prints as text, up to a 0. `put(c)` prints one byte |
| Ending | `exit()`, or returning from `main` |

Arithmetic is done in 64 bits and wraps around, and a store keeps the low bytes. A condition is false
if it's 0 or null. As in C, an array stands for a pointer to its first item, and `"text"` is a
read-only array of bytes that ends with a 0. Comments begin with `//`. An initializer doesn't see its
own variable, so there that name means an outer one, if there is one.

C's `--` and `++` are refused wherever the two signs touch, even in `a--b`. Write `x -= 1;` or `x += 1;`.
There's no octal either, so a decimal number with more digits after a leading 0 is refused, as `0644`
is, and so is the escape `\0` before a digit from 0 to 7.

## What stops a run
| Report | What the program did |
|-|-|
| out of bounds | It read or wrote outside the object that the pointer came from, or outside an array field that it came through. A pointer may go anywhere, as long as it isn't used there. |
| use after free, use after scope | It used a freed block, or a variable whose `{ }` has ended. |
| double free, invalid free | It freed or resized something other than null or the start of a live block. |
| null pointer, pointer with no origin | It followed null, a number that was cast to a pointer, or a pointer with a byte overwritten, unless by the same byte of another pointer that may reach the same bytes of that object. |
| uninitialized value | It branched on one, printed it, or used it as an address, a size, a divisor or a shift. Copying one and computing with it are allowed. |
| unrelated pointers | It used `<`, `<=`, `>`, `>=` or `-` on pointers from different objects. |
| write to a literal | It tried to change a `"text"`. |
| invalid arithmetic, invalid size | It divided by 0, shifted by less than 0 or more than 63, or gave a negative or impossibly large size. |
| missing result | It reached the end of a function that has to return a value. |
| stack overflow, out of memory | It filled the stack or the heap. |

A pointer with no origin is reported as null if its address is 0 to 65,535, as a field of null's would
be. No object ever lies there. The report says how far past null it is.

## Array fields
A pointer that's made through a structure's array field, as by `s.name`, `&s.name[i]` or
`&s.rows[i].x`, is *held* to that field. It may go anywhere, but reading or writing any byte outside
the field stops the run, even inside the same structure. examples/field.tet shows the report.

- The hold lasts as long as the origin does: through arithmetic, casts between pointers, calls and copies.
- Holds add up. `t.rows[i].name[j]` has to be inside that `name`, inside `rows` and inside the object.
- Nothing else adds a hold, so a pointer to a whole structure, to a field that isn't an array or to a
  row of an array of arrays gets no new one.
- `free`, `realloc`, comparing and subtracting ignore holds.
- A last field is no exception. Reach the bytes that follow a header in a larger block by
  `(header + 1) as *byte`, not by a short last array.

## Resizing a block
`p = realloc(p, count);` frees `p`'s block and returns a new one, with the next block number, for
`count` items of the type that `p` points to. The new block begins with the old one's bytes, as many as
fit, and any further bytes are uninitialized.

- Its address is the one that `alloc` would give just after `free(p)`, so a small change often stays
  put, and the heap needn't have room for both. Even then, every pointer to the old block is stale, as
  examples/grow.tet shows.
- If `p` is null, it only allocates. A bare `null` is refused, since it has no type of item. A count of
  0 gives an empty block, which still needs freeing.
- `p` is checked first, as `free` checks it, and then the count and the room, as `alloc` checks them.
  A `realloc` that's stopped reads, frees and creates nothing.
- `p` may be held to a field at the start of its block, as it may for `free`. The result has no hold.
- The old block's history shows a read of the bytes that were kept, and the new one's shows a write.
  If no bytes were kept, there's neither.

## Leaks
At a normal exit, the unfreed blocks are grouped by where they were lost. A run that's stopped lists
no leaks. In examples/lost.tet, `remove_after` frees a node that has the only pointer to the rest of its list.

```
$ tmp/tether examples/lost.tet
examples/lost.tet: memory leak: the program ended with 2 unfreed blocks, of 32 bytes in all

lost at line 12: 2 blocks, 32 bytes
  12 │   free(node.next);
     │   ^^^^^^^^^^^^^^^^
  in remove_after, called at line 18

block #2: Node, 16 bytes at 0x110010
  lost when block #3 was freed with its pointer inside
           ┌─────────────────────────┐
  0x110010 │ 03 00 00 00 00 00 00 00 │ .value = 3
  0x110018 │ 00 00 11 00 00 00 00 00 │ .next → block #1
           └─────────────────────────┘
  line 5  created           var node = alloc(Node);
    in push, called at line 17
  line 6  wrote bytes 0-7   node.value = value;
  line 7  wrote bytes 8-15  node.next = next;

block #1: Node, 16 bytes at 0x110000
  lost with block #2
           ┌─────────────────────────┐
  0x110000 │ 04 00 00 00 00 00 00 00 │ .value = 4
  0x110008 │ 00 00 00 00 00 00 00 00 │ .next = null
           └─────────────────────────┘
  line 5  created           var node = alloc(Node);
    in push, called at line 17
  line 6  wrote bytes 0-7   node.value = value;
  line 7  wrote bytes 8-15  node.next = next;
```

- A block is *reachable* while any byte of a pointer that came from it is in a live variable or global,
  in a reachable block, or in a value that's waiting to be used. It's *lost* at the step that leaves it
  unreachable. Returning from `main` ends its variables, and `exit()` doesn't.
- Losses share a group if they're at one line, inside calls from the same set of lines. Groups come in
  the order of their first loss, and show that one's calls.
- A group begins with its *heads*, whose own pointers went: overwritten, in a block that was freed, in a
  variable that went out of scope, or as a value that wasn't kept. The rest were lost with a head.
- Blocks that were never lost come last, under `still reachable`, each with the oldest variable that
  leads to it. They give exit code 3 too.
- Ten blocks are drawn at most. The first of each group is chosen before any others, and both are taken
  in the report's order. The rest get a line each.

## Limits and costs
- The machine has a 1M stack and a 64M heap, which `--stack SIZE` and `--heap SIZE` change.
- As in C, output to a pipe or a file is buffered, so killing the tool can lose the last of it.
- Each byte that a program uses takes 16 or more of your computer's. Each array field that it uses takes
  about 64 more, once for each offset that it's used at.
- A large object is kept in pages of 512 bytes, and those that are never used cost no time or memory.
- The tool doesn't copy a long array to resize it, so growing one by an item at a time is quick.
- To see where blocks were lost, the tool runs the program a second time, without its output. So a run
  that loses any takes two to three times as long.

NOTES.md has the language's finer rules, and its limits on sizes and nesting.

## What's proved and what's tested
A test tries some cases, while a proof covers them all. Tether's main checks on memory are proved.
Memory refuses a read or a write unless it's inside the live object that the pointer came from. Copying
bytes keeps whether they were initialized, a branch on an uninitialized value is refused, and the list
behind a leak report has every unfreed block exactly once.

Tether runs a program by turning it into small steps called *instructions*, such as reading a variable,
adding two numbers or freeing a block. The proofs are about one instruction or one operation on memory
at a time, and hold for each one that doesn't crash the tool. Turning your program into the right
instructions is only tested, and so is all that a report says and draws.

`stet prove` checks the proofs, and `stet test --scripts` runs the tests.

### What's proved about pointers
- A read or a write succeeds exactly when all its bytes are inside the pointer's own live object and its
  hold (and, for a write, the object isn't a literal). It gets or sets just those bytes, and changes no
  other object. The same goes for `memfill`, and for both ends of `memcopy`, if the size isn't 0.
- No instruction changes the bytes of an object that stays alive, unless it's given a pointer from
  that object to write through, and then only bytes that are inside that pointer's hold.
- The instruction that holds a pointer to a field leaves it exactly the bytes that it could reach
  before and that are in the field. What a hold allows never changes afterward.
- Moving a pointer by an initialized count keeps its origin and its hold, and arithmetic on numbers
  never gives an origin.
  Dropping an origin, as a cast between a pointer and a number does, leaves it in none of the bytes.
- The check before two initialized pointers are ordered or subtracted stops exactly when their
  origins differ.

### What's proved about initialization
- A new variable, or a block from `alloc`, has the size that its instruction asks for and is all
  uninitialized, and creating it changes no other live object's bytes.
- Pages make no difference to a large object's bytes. Reading, writing and resizing give what one plain
  list would, including the place where each uninitialized byte began.
- Copying bytes, directly or by loading and storing them as one type, keeps each one's initialization
  and origin, and what its hold allows. So does taking a field of a value or the low bytes of a number.
  A pointer that's stored and loaded again is the same pointer. Eight bytes that are loaded as a
  pointer have an origin exactly when they're in order, share that origin, and have holds that allow
  the same bytes.
- Arithmetic on an uninitialized value gives an uninitialized value. The branch instruction stops
  exactly when its condition is uninitialized, and printing stops if an argument is.

### What's proved about lifetimes and leaks
- `free` succeeds exactly on the start of a live block, and on address 0 with no origin.
- An object ends only once, and never comes back.
- The live variables are exactly those that the machine has in scope. The instructions that leave a
  block or a function end the variables that they name, and change no other object.
- A `realloc` succeeds only on a pointer that `free` would take. It frees that block, if there is one,
  and returns the start of a new one of exactly the size that was asked for. That begins with the old
  bytes as far as they fit, each with its initialization, origin and hold, and the rest is
  uninitialized. A `realloc` that's stopped creates, frees and changes no object.
- Only `alloc` and `realloc` create a block, the one that they return. Only `free` and `realloc` free
  one, the one that they're given. So however often a block is resized, just its last version is unfreed.
- The list of unfreed blocks has every live block once, oldest first, and nothing else.
- A leak report is printed from a list that has each unfreed block once. A block is listed as still
  reachable exactly when a live variable, a global or a waiting value leads to it, and otherwise as lost.
  If the program is run a second time, the list describes that run.
- Lost blocks stay lost. Once no byte of a pointer to them is left anywhere else, no instruction reads,
  writes or frees them, or brings such a pointer back.

### What's proved about histories
- An object's history gets the line of each instruction that creates, ends, loads from, assigns to,
  copies or fills it. The line for a variable's initializer or a parameter's value is only tested.
- Each read and write is counted once, in the entry for its line and kind of use. An entry's range runs
  from the lowest byte used to the highest, so it may include bytes between that weren't. No line is
  ever lost from a history, and an ended object's doesn't change at all.
- A `realloc` adds just a read of the kept bytes to the old block's uses, and a write of them is the new
  one's only use. If it keeps none, there's neither.
- The calls that are recorded for creating and freeing a block were under way at that instruction, and
  include the innermost and the outermost. A call is under way from its instruction until its return,
  except for the start of `main`, which is left out.
- No instruction forgets an object that's alive, or that a byte of a live object or a value in the
  middle of an expression came from.

### What's only tested
Tests check each of these, and no proof does.
- A program's text is turned into the right instructions with the right line numbers. That includes
  which variables end at a `}`, `break`, `continue` or `return`, how calls pass values, and where the
  casts, holds and checks above are applied.
- The right texts are refused, such as those with `--` or octal.
- Globals and literals are set up rightly, and a name leads to its own variable.
- A value keeps its origin, hold and initialization while it waits in the middle of an expression, as
  the pointer to `s.name[i]` does in `s.name[i] += 1`.
- The run ends at the first instruction that fails, and an instruction adds no entries to histories
  beyond its own reads and writes.
- The exit code is right, as are the kind of mistake that a stop is called and all that the reports say
  and draw, including block numbers and the printed list of leaks.
- A leak has the right group, and the right head or variable that leads to it. The step that's named
  did lose it, inside the calls that are named. A second run does just what the first did.
- The operators give the right results, a narrow number is widened rightly, and a text that's printed
  is read rightly.
- A valid `alloc` or `realloc` succeeds if there's room, and `realloc` makes its checks in order.
- Objects get the right addresses, the stack and the heap get their room back, and unused histories
  are dropped.
- Scratch arrays and growing ones are quick, which test/speed.sh checks against thrifty programs.
  Nothing is proved about how long anything takes.
- The tool doesn't crash. Its own assumptions, such as that a pointer's origin is still known, are
  checked as it runs.

Two tests compare the whole tool with plain models, on generated programs. src/model.tests works on
single bytes of blocks, in straight-line code, and checks which array field a report names.
src/grown.tests has variables, scopes, loops, calls, structures and array fields, in whole words.
It compares the output, the line and kind of each stop, the chain of calls, which objects are
drawn, and every entry of their histories. Neither model has addresses. Both check a leak report's
groups and entries against src/leak_model.tests, which searches all of memory whenever a pointer goes.
src/pictures.tests generates bad writes, and checks that live objects don't overlap, which other
object is drawn, and the bytes and marks inside each box. Only examples check a picture's labels.
src/realloc.tests compares the addresses and room of generated resizes with a `free` and an `alloc`.
