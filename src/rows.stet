// Divides an object into the rows of its drawing, and chooses which ones to show.
import ./types { Layouts, Type }

pub type Content = scalar(Type) | text | padding

// At most eight bytes: a number, a pointer, some of an array of bytes, or a gap between fields.
// The label is the way there from the object, such as `[2].next`.
pub data Row { start: Int, size: Int, label: Text, content: Content }

pub fn Row.end(self) -> Int { @start + @size }

// The row that has the byte at `offset`.
fn row_at(layouts: Layouts, whole: Type, offset: Int) -> Row {
  var inner = whole, start = 0, label = ""
  loop {
    match copy inner {
      :array(count, :number(:byte)) => {
        first = (offset - start).round_down(8)
        size = min(count - first, 8)
        label.add(if size == 1 { "[{first}]" } else { "[{first}-{first + size - 1}]" })
        return Row { start: start + first, size, label, content: :text }
      }
      :array(_, item) => {
        index = (offset - start) / layouts.size(item)
        start += index * layouts.size(item)
        label.add("[{index}]")
        inner = item
      }
      :structure(name) => {
        structure = layouts.structure(name)
        following = structure.fields.partition_point(each => start + each.offset <= offset)
        field = structure.fields[following - 1]
        field_end = start + field.offset + layouts.size(field.type)
        if offset >= field_end {
          gap_end = start + (structure.fields.get(following)?.offset else structure.size)
          return Row { start: field_end, size: gap_end - field_end, label: "", content: :padding }
        }

        start += field.offset
        label.add(".{field.name}")
        inner = field.type
      }
      :number(_) | :null | :pointer(_) => return Row {
        start,
        size: layouts.size(inner),
        label,
        content: :scalar(inner),
      }
    }
  }
}

// Up to `count` rows, from the one that has this byte on.
fn rows_from(layouts: Layouts, whole: Type, offset: Int, count: Int) -> List<Row> {
  var rows = List<Row>(), next = offset
  while rows.size < count and next < layouts.size(whole) {
    rows.push(row_at(layouts, whole, next))
    next = rows[rows.size - 1].end()
  }

  rows
}

const max_rows_in_full = 16

// A small object is shown whole. Of a large one, there are the rows near its ends and near each
// offset of interest.
pub fn rows_to_show(layouts: Layouts, whole: Type, of_interest: [Int]) -> List<Row> {
  var rows = rows_from(layouts, whole, 0, max_rows_in_full + 1)
  if rows.size <= max_rows_in_full { return rows }

  rows.truncate(3)
  for offset in of_interest + [layouts.size(whole) - 1] {
    row_start = row_at(layouts, whole, offset).start
    rows.append(rows_from(layouts, whole, max(row_start - 1, 0), 3))
  }

  rows.sort_by(row => row.start)
  rows.dedup_by(row => row.start)
  rows
}
