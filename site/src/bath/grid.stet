// Finds what's near a place, without looking at everything in the bath.
import ../rules/point { Vec }

// Each cell's items are a linked list, which begins in `firsts` and goes on through `nexts`.
pub type Grid { reach: F64, width: Size, firsts: List<i32>, nexts: List<i32> }

const no_item: i32 = -1

// The grid covers `radius` each way from the origin, and anything beyond goes in its outer cells.
pub fn Grid.new(radius: F64, reach: F64, item_count: Size) -> Grid {
  width = (2.0 * radius / reach).to_int_clamped(0, 1000) + 3
  Grid {
    reach,
    width,
    firsts: List.filled(width * width, no_item),
    nexts: List.filled(item_count, no_item),
  }
}

// Add each item only once.
pub fn Grid.add(edit self, item: Size, at: Vec) {
  cell = @line(at.y) * @width + @line(at.x)
  @nexts[item] = @firsts[cell]
  @firsts[cell] = i32(item)
}

// Visits every item that's within reach, along with some that are a little farther.
pub inline fn Grid.each_near(self, at: Vec, visit: fn(Size)) {
  (column, row) = (@line(at.x), @line(at.y))
  for y in row - 1..=row + 1 {
    for x in column - 1..=column + 1 {
      var item = @firsts[y * @width + x]
      while item != no_item {
        visit(Size(item))
        item = @nexts[item]
      }
    }
  }
}

// The outermost lines stay empty, so that every cell in use has eight around it.
fn Grid.line(self, coordinate: F64) -> Int {
  (coordinate / @reach + F64(@width) / 2.0).to_int_clamped(1, @width - 2)
}
