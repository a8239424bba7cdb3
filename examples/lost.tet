// This means to remove the second node, but it cuts off the rest of the list too.
struct Node { value: int, next: *Node }

fn push(value: int, next: *Node) -> *Node {
  var node = alloc(Node);
  node.value = value;
  node.next = next;
  return node;
}

fn remove_after(node: *Node) {
  free(node.next);
  node.next = null;
}

fn main() {
  var list = push(1, push(2, push(3, push(4, null))));
  remove_after(list);
  free(list);
}
