// A correct program: builds a list, reverses it, prints it and frees it.
struct Node { value: int, next: *Node }

fn push(list: *Node, value: int) -> *Node {
  var node = alloc(Node);
  node.value = value;
  node.next = list;
  return node;
}

fn reversed(list: *Node) -> *Node {
  var done: *Node = null;
  while list {
    var rest = list.next;
    list.next = done;
    done = list;
    list = rest;
  }
  return done;
}

fn main() {
  var list: *Node = null;
  for var i = 1; i <= 5; i += 1 {
    list = push(list, i * i);
  }

  list = reversed(list);
  while list {
    var rest = list.next;
    print(list.value);
    free(list);
    list = rest;
  }
}
