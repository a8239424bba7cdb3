import ./helpers { run }

fn Scene.draw_first_block(self, marks: [Mark] = []) -> Text {
  id = @memory.objects.keys().first_where(each => @memory.object(each).kind == :block(1))
  @draw(id else panic("the program makes a block"), marks)
}

test "a block's fields, their values and its history" {
  program = `
    struct Item { name: [4]byte, tag: byte, count: i32, next: *Item, other: *int, none: *int }
    fn main() {
      var item = alloc(Item);
      memcopy(item.name, "a\n", 3);
      for item.tag = 0; item.tag < 3; item.tag += 1 { }
      *(&item.count as *byte) = 1;
      item.next = alloc(Item, 2) + 1;
      free(item.next - 1);
      var unset: *int; item.other = unset;
      item.none = null;
    }
    `
  expect run(program).scene().draw_first_block() == `
    block #1: Item, 40 bytes at 0x110010
               ┌─────────────────────────┐
      0x110010 │ 61 0a 00 ??             │ .name[0-3] "a·\0?"
      0x110014 │ 03                      │ .tag = 3
      0x110015 │ ?? ?? ??                │ padding
      0x110018 │ 01 ?? ?? ??             │ .count partly uninitialized
      0x11001c │ ?? ?? ?? ??             │ padding
      0x110020 │ 68 00 11 00 00 00 00 00 │ .next → block #2 + 40 (freed)
      0x110028 │ ?? ?? ?? ?? ?? ?? ?? ?? │ .other uninitialized
      0x110030 │ 00 00 00 00 00 00 00 00 │ .none = null
               └─────────────────────────┘
      line 3   created                                  var item = alloc(Item);
      line 4   wrote bytes 0-2                          memcopy(item.name, "a\n", 3);
      line 5   wrote 4 times in byte 4                  for item.tag = 0; item.tag < 3; item.tag += 1 { }
      line 5   read 7 times in byte 4                   for item.tag = 0; item.tag < 3; item.tag += 1 { }
      line 6   wrote byte 8                             *(&item.count as *byte) = 1;
      line 7   wrote bytes 16-23                        item.next = alloc(Item, 2) + 1;
      line 8   read bytes 16-23                         free(item.next - 1);
      line 9   wrote bytes 24-31 (not all initialized)  var unset: *int; item.other = unset;
      line 10  wrote bytes 32-39                        item.none = null;

    `
}

test "a large block is abridged, and a mark can run off its end" {
  program = `fn main() { var p = alloc(i32, 100); p[50] = -2; }`
  marks = [Mark { start: 201, end: 203, note: "one" }, Mark { start: 398, end: 402, note: "two" }]
  expect run(program).scene().draw_first_block(marks) == `
    block #1: [100]i32, 400 bytes at 0x110000
               ┌─────────────────────────┐
      0x110000 │ ?? ?? ?? ??             │ [0] uninitialized
      0x110004 │ ?? ?? ?? ??             │ [1] uninitialized
      0x110008 │ ?? ?? ?? ??             │ [2] uninitialized
               │ ⋮ 184 bytes             │
      0x1100c4 │ ?? ?? ?? ??             │ [49] uninitialized
      0x1100c8 │ fe ff ff ff             │ [50] = -2
               │    ^^ ^^                │ ← one
      0x1100cc │ ?? ?? ?? ??             │ [51] uninitialized
               │ ⋮ 184 bytes             │
      0x110188 │ ?? ?? ?? ??             │ [98] uninitialized
      0x11018c │ ?? ?? ?? ??             │ [99] uninitialized
               │       ^^ ^^             │ ← two
               └─────────────────────────┘
      0x110190   ^^ ^^                     ← two, outside it
      line 1  created              fn main() { var p = alloc(i32, 100); p[50] = -2; }
      line 1  wrote bytes 200-203  fn main() { var p = alloc(i32, 100); p[50] = -2; }

    `
}

test "a freed block has no bytes to show, and a mark can be before its start" {
  program = "fn main() \{\n  var p = alloc(int);\n  free(p);\n}"
  expect run(program).scene().draw_first_block([Mark { start: -16, end: -8, note: "here" }]) == `
    block #1: int, 8 bytes at 0x110000, freed
      0x10fff0   ^^ ^^ ^^ ^^ ^^ ^^ ^^ ^^   ← here, outside it
               ┌─────────────────────────┐
      0x110000 │ xx xx xx xx xx xx xx xx │
               └─────────────────────────┘
      line 2  created  var p = alloc(int);
      line 3  freed    free(p);

    `
}
