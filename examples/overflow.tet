// The loop runs once too often, and its last write would land on `total`.
fn fill(items: *i32, count: int) {
  for var i = 0; i <= count; i += 1 {
    items[i] = i * 10;
  }
}

fn main() {
  var scores: [4]i32;
  var total: i32 = 0;
  fill(scores, 4);
  print(total);
}
