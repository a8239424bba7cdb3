// Checks a report's pictures on generated programs. Each program prints its objects' addresses, so
// this needs no model of how they're chosen.
import ./helpers { Picture, run }

type Home = global | local | block | freed

table Item | spelling: Str | size: Int {
  byte     | "byte"        | 1
  i32      | "i32"         | 4
  padded   | "Padded"      | 32
}

type Count = Int where 1 <= it <= 20
type Offset = Int where 0 <= it <= 700

// An array to make, and the bytes of it to set. Offsets past its end go around.
data Plan { home: Home, item: Item, count: Count, set: [Offset; 6] }

fn Plan.size(self) -> Int { @count * @item.size }

// What's stored in a byte that's set.
fn byte_for(offset: Int) -> u8 { u8.wrap(offset * 7) }

// Makes the objects, with a pointer to each in `at`. It prints their addresses, and then that of
// `at`.
fn program_of(plans: [Plan], last_line: Str) -> Text {
  var top = "struct Padded \{ a: byte, b: int, c: [9]byte }\nvar at: [{plans.size}]*byte;\n"
  var body = ""
  for index, plan in plans {
    declaration = "var o{index}: [{plan.count}]{plan.item.spelling};\n"
    var made = "o{index}"
    match plan.home {
      :global => top.add(declaration)
      :local => body.add(declaration)
      :block | :freed => made = "alloc({plan.item.spelling}, {plan.count})"
    }

    body.add("at[{index}] = {made} as *byte; print(at[{index}] as int);\n")
    for chosen in plan.set {
      offset = chosen % plan.size()
      body.add("at[{index}][{offset}] = {byte_for(offset)};\n")
    }

    if plan.home is :freed { body.add("free(at[{index}]);\n") }
  }

  "{top}fn main() \{\n{body}print(at as int);\n{last_line}\n}"
}

// An object that the program made. `at` has no plan.
data Made { name: Text, start: Int, end: Int, plan: Plan? }

fn Made.is_live(self) -> Bool { @plan?.home != :freed }
fn Made.overlaps(self, start: Int, end: Int) -> Bool { @start < end and start < @end }

fn objects_of(plans: [Plan]) -> List<Made> {
  addresses = run(program_of(plans, "")).printed.lines().filter_map(line => line.to_int())
  var objects = List<Made>()
  for index, plan in plans {
    name = match plan.home {
      :global => "global `o{index}`"
      :local => "variable `o{index}`"
      :block | :freed => "block #{plans[..index + 1].count(each => each.home is :block | :freed)}"
    }

    objects.push(Made { name, start: addresses[index], end: addresses[index] + plan.size(), plan })
  }

  start = addresses[plans.size]
  objects.push(Made { name: "global `at`", start, end: start + 8 * plans.size, plan: none })
  objects
}

// The addresses start..end were misused.
fn check_picture(picture: Picture, object: Made, start: Int, end: Int) {
  expect picture.shown.has(object.start) and picture.shown.has(object.end - 1)
  if object.overlaps(start, end) {
    expect picture.shown.has(max(start, object.start))
      and picture.shown.has(min(end, object.end) - 1)
  }

  expect picture.marked == Set.of(picture.shown.keys().filter(address => start <= address < end))
  plan = object.plan else return
  for address, shown in picture.shown {
    offset = address - object.start
    expect 0 <= offset < plan.size()
    if plan.home is :freed {
      expect shown == "xx"
    } else if plan.set.any(chosen => chosen % plan.size() == offset) {
      expect shown == byte_for(offset).hex(2)
    } else {
      expect shown == "??"
    }
  }
}

test "live objects never share an address" (plans: [Plan; 5]) {
  live = objects_of(plans).filter(object => object.is_live())
  for object in live {
    expect live.count(other => other.overlaps(object.start, object.end)) == 1
  }
}

type Index = Int where 0 <= it < 5

test "a bad write draws its own object and the first that it runs into, byte for byte" (
  plans: [Plan; 5],
  from: Index,
  toward: Index,
  offset: Offset,
  size: Count,
) {
  objects = objects_of(plans)
  own = objects[from]
  start = objects[toward].start + offset % (plans[toward].size() + 16) - 8
  end = start + size
  ended = run(program_of(plans, "memfill(at[{from}] + {start - own.start}, 0, {size}); print(0);"))

  is_valid = own.is_live() and own.start <= start and end <= own.end
  expect ended.printed.ends_with("\n0\n") == is_valid
  if is_valid { return }

  var drawn: List<Made> = [own]
  others = objects.filter(other => other != own and other.is_live() and other.overlaps(start, end))
  if others.min_by(other => other.start) is some(first) { drawn.push(first) }

  pictures = ended.pictures()
  expect pictures.map(picture => picture.name) == drawn.map(object => object.name)
  for index, picture in pictures { check_picture(picture, drawn[index], start, end) }
}

type Place = Int where 0 <= it < 4
type Change = set(Place) | assign(to: Place, from: Place) | compute

fn Change.source(self) -> Text {
  match self {
    :set(at) => "a[{at}] = 1;"
    :assign(to, from) => "a[{to}] = a[{from}];"
    :compute => "*(a as *i32) += 1;"
  }
}

// `later` runs after the condition has read the array, and before the branch.
test "what a report says of a byte agrees with its picture" (earlier: [Change; 3], later: Change) {
  ended = run("""
    var a: [4]byte;
    fn later() -> int \{ {later.source()} return 0; }
    fn main() \{ {earlier.map(change => change.source()).join(" ")} if *(a as *i32) + later() \{ } }
    """)

  [picture] = ended.pictures() else panic("three changes can't set four bytes")
  expect ended.report.contains("where byte ") or ended.report.contains("from byte ")
  for offset, shown in picture.shown.values() {
    if ended.report.contains("byte {offset} is uninitialized") { expect shown == "??" }
    if ended.report.contains("byte {offset} before that was set") { expect shown != "??" }
  }
}
