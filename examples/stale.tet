// In C this would seem to work, and would quietly give Bo's account Ann's money.
struct Account { id: i32, balance: int }

fn main() {
  var ann = alloc(Account);
  ann.id = 1;
  free(ann);

  var bo = alloc(Account);
  bo.id = 2;
  bo.balance = 0;
  print("same address: ", ann == bo);
  ann.balance = 500;
}
