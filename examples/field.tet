// The name is too long for its field. In C this would seem to work, and would quietly change `age`.
struct Student { name: [8]byte, age: int }

fn copy_text(to: *byte, from: *byte) {
  var i = 0;
  while from[i] {
    to[i] = from[i];
    i += 1;
  }
  to[i] = 0;
}

fn main() {
  var s = alloc(Student);
  s.age = 20;
  copy_text(s.name, "Bartholomew");
  print(s.age);
  free(s);
}
