// The buffer is gone as soon as `greeting` returns.
fn greeting() -> *byte {
  var text: [6]byte = "hello";
  return text;
}

fn main() {
  print(greeting());
}
