// A pointer that came through an array field is held to it.
import ./helpers { outcome }

test "a name that's too long for its field stops before it reaches the next" {
  program = `
    struct Student { name: [8]byte, age: int }
    fn copy_text(to: *byte, from: *byte) {
      var i = 0;
      while from[i] { to[i] = from[i]; i += 1; }
      to[i] = 0;
    }
    fn main() {
      var s = alloc(Student);
      s.age = 20;
      copy_text(s.name, "Barbara");
      print(s.name, " ", s.age);
      copy_text(s.name, "Bartholomew");
      print(s.age);
      free(s);
    }
    `
  expect outcome(program) == "Barbara 20\n[4: out of bounds]"
}

test "a global's field is held at both ends, though the pointer may wander" {
  program = `
    struct S { before: int, a: [2]int, after: int }
    var s: S = {1, {2, 3}, 4};
    fn main() {
      var p = s.a + 9;
      print(s.a[0], " ", s.a[1], " ", p[-8]);
      print(s.a[-1]);
    }
    `
  expect outcome(program) == "2 3 3\n[6: out of bounds]"
}

test "a hold lasts through a copy by bytes, a memcopy and a cast to the whole structure" {
  program = `
    struct S { a: [2]int, b: int }
    fn main() {
      var s: S = {{1, 2}, 3};
      var p = &s.a[1];
      var q: *int;
      for var i = 0; i < 8; i += 1 { (&q as *byte)[i] = (&p as *byte)[i]; }
      var r: *int;
      memcopy(&r, &q, 8);
      var whole = (r - 1) as *S;
      print(r[-1], " ", whole.a[1]);
      print(whole.b);
    }
    `
  expect outcome(program) == "1 2\n[11: out of bounds]"
}

test "holds add up" {
  program = `
    struct Row { name: [4]byte, x: i32 }
    struct Table { rows: [2]Row, spare: Row }
    fn main() {
      var t: Table;
      memfill(&t, 0, sizeof(Table));
      t.rows[1].name[3] = 7;
      print(t.rows[1].name[3] + 0, " ", t.spare.name[0] + 0);
      t.rows[2].name[0] = 9;
      print(t.spare.name[0] + 0);
    }
    `
  expect outcome(program) == "7 0\n[8: out of bounds]"
}

test "whole structures, other fields and rows get no hold, and free and comparing ignore one" {
  program = `
    struct Link { next: *Link }
    struct Item { name: [8]byte, code: [8]byte, grid: [2][3]i32, link: Link }
    fn main() {
      var item = alloc(byte, sizeof(Item) + 4) as *Item;
      for var i = 0; i < sizeof(Item); i += 1 { (item as *byte)[i] = 0; }
      item.grid[0][5] = 6;
      var back = (&item.link as *byte - 40) as *Item;
      var tail = (item + 1) as *byte;
      memcopy(tail, "end", 4);
      memfill(item.name + 20, 0, 0);
      print(back.grid[1][2], " ", item.code - item.name, " ", item.name < item.code, " ", item.name + 8 == item.code, " ", tail);
      free(item.name);
    }
    `
  expect helpers.run(program).seen() == ("6 8 1 1 end\n", :clean, "")
}

test "a text that's printed has to end inside its field" {
  program = `
    struct Tag { code: [4]byte, count: i32 }
    fn main() {
      var t: Tag;
      t.count = 0;
      memcopy(t.code, "abc", 4);
      print(t.code);
      memcopy(t.code, "abcd", 4);
      print(t.code);
    }
    `
  expect outcome(program) == "abc\n[8: out of bounds]"
}

test "padding isn't part of a field" {
  program = `
    struct S { code: [5]byte, n: int }
    fn main() {
      var s: S;
      memfill(&s.code, 0, 5);
      print("five");
      memfill(&s.code, 0, 6);
      print("six");
    }
    `
  expect outcome(program) == "five\n[6: out of bounds]"
}

test "pieces of pointers to different fields make a pointer with no origin" {
  program = `
    struct S { a: [2]int, b: [2]int }
    fn main() {
      var s: S = {{1, 2}, {3, 4}};
      var p = &s.a[0];
      var q = &s.a[1];
      memcopy(&p, &q, 4);
      print(*p);
      q = &s.b[0];
      memcopy(&p, &q, 4);
      print(*p);
    }
    `
  expect outcome(program) == "2\n[10: pointer with no origin]"
}

const declarations = `
  struct Row { name: [4]byte, x: i32 }
  struct Table { rows: [2]Row, spare: Row }
  struct Word { bytes: [4]byte }
  struct Cursor { at: *byte }
  fn cursor(at: *byte) -> Cursor { var made: Cursor = {at}; return made; }
  `

fn with_table(body: Str) -> Text {
  outcome("fn main() \{ var t: Table; memfill(&t, 0, sizeof(Table)); {body} }\n{declarations}")
}

test "every use outside the field is stopped, however the pointer got there" {
  body = each(
    "memcopy(t.spare.name, &t, 5);",
    "memcopy(&t, t.spare.name, 5);",
    "t.spare.name[4] += 1;",
    "write(*(t.spare.name as *int));",
    "(&t.rows[1].x)[1] = 1;",
    "t.spare = t.rows[2];",
    "write(cursor(t.spare.name).at[4]);",
    "var p = t.spare.name; var n = *(&p as *int); *(&p as *int) = n; p[4] = 1;",
    "(&t as *Word).bytes[4] = 1;",
    `write(("literal" as *Word).bytes);`,
    "((t.spare.name + 2) as *Word).bytes[2] = 1;",
    "t.rows[2].name[-8] = 1;",
    "(alloc(byte, 2) as *Word).bytes[2] = 1;",
    "(alloc(byte, 9) as *Word).bytes[4] = 1;",
  )
  expect with_table(body) == "[1: out of bounds]"
}

test with_table {
  "(&t.rows[0].x)[1] = 7; write(t.rows[1].name[0]);"          => "7"
  "t.rows[1 << 61].name[0] = 7; write(t.rows[0].name[0]);"    => "7"
  "t.spare.name = t.rows[1].name; write(t.spare.name[3]);"    => "0"
  "var r: *Row = null; write(r.name == null); r.name[9] = 1;" => "1[1: null pointer]"
  "var r: *Row; var p = r.name; write(1); *p = 1;"            => "1[1: uninitialized value]"
  "*(t.spare.name as int as *byte) = 1;"                      => "[1: pointer with no origin]"
  "var r = alloc(Row); free(r); r.name[4] = 1;"               => "[1: use after free]"
  `var p: *byte; { var r: Row; p = r.name; } p[4] = 1;`       => "[1: use after scope]"
  "free(alloc(Table).spare.name - 16);"                       => ""
}

fn spliced(one: Str, other: Str) -> Text {
  with_table(
    "var w: Word; var p = {one}; var q = {other}; memcopy(&p, &q, 4); *p = 1; write(1); p[4] = 1;"
  )
}

// What counts is the bytes that they may reach, and not the fields that they came through.
test spliced {
  "t.spare.name", "(&t.spare as *Word).bytes" => "1[1: out of bounds]"
  "w.bytes", "&w as *byte"                    => "1[1: out of bounds]"
  "&w as *byte", "w.bytes"                    => "1[1: out of bounds]"
  "w.bytes", "(&w as *Table).rows as *byte"   => "1[1: out of bounds]"
  "t.rows[2].name", "t.rows[5].name"          => "[1: out of bounds]"
  "t.spare.name", "&t.spare as *byte"         => "[1: pointer with no origin]"
  "&t.spare as *byte", "t.spare.name"         => "[1: pointer with no origin]"
  "t.rows[0].name", "t.rows as *byte"         => "[1: pointer with no origin]"
}
