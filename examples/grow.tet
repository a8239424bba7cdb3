// The block stays put, so in C this would seem to work, until the day that it had to move.
fn main() {
  var scores = alloc(i32, 2);
  scores[0] = 70;
  scores[1] = 95;
  var best = &scores[1];

  scores = realloc(scores, 3);
  scores[2] = 80;
  print("best: ", *best);
  free(scores);
}
