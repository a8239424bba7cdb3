// Copying a half-finished structure is fine. Deciding something by its missing half isn't.
struct Options { width: i32, is_verbose: byte }

fn defaults() -> *Options {
  var options = alloc(Options);
  options.width = 80;
  return options;
}

fn main() {
  var mine: Options;
  memcopy(&mine, defaults(), sizeof(Options));
  print("width ", mine.width);
  if mine.is_verbose {
    print("starting");
  }
}
