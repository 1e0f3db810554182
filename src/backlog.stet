// A list that loses items from its front. That takes constant time for each item, on average, and
// unlike a Deque, it gives its memory back and can be read as a slice.

pub type Backlog<T: Plain> { items: List<T>, gone: Size = 0 } where gone <= items.size

pub fn Backlog.of(take items: List<T>) -> Backlog<T> {
  claim result.left() == items

  Backlog { items }
}

pub fn Backlog.left(self) -> [T] { @items[@gone..] }

pub fn Backlog.extend(edit self, more: [T]) {
  claim @left() == (old self).left() + more

  @items.extend(more)
}

pub fn Backlog.grow_by(edit self, count: Size, item: T) { @items.grow_by(count, item) }

// Drops all but the last few items.
pub fn Backlog.keep_last(edit self, count: Size) {
  claim @left() == (old self).left().last_items(count)

  @gone = max(@gone, @items.size - count)
  if @gone > @left().size { self = Backlog { items: copy @left() } }
}
