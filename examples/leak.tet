// Freeing a structure doesn't free what it points to.
struct Book { title: *byte, pages: i32 }

fn main() {
  var book = alloc(Book);
  book.title = alloc(byte, 12);
  memcopy(book.title, "Middlemarch", 12);
  book.pages = 880;
  print(book.title, " has ", book.pages, " pages");
  free(book);
}
