// A list that's searched by halving, and edited at the place that was found. It's kept in blocks,
// so that an edit doesn't move all of the items above it.

pub type Pile<T> {
  blocks: List<List<T>>,  // Only the first can be empty.
  max_block_size: Int,
  // The place is just below this item of this block, or at the block's top.
  block: Size,
  offset: Size,
}

pub fn Pile.new<T>(max_block_size: Int) -> Pile<T> {
  require max_block_size >= 1

  Pile { blocks: [List<T>()], max_block_size, block: 0, offset: 0 }
}

// Goes to the place above the items that pass the test. Those have to come before the others.
pub fn Pile.seek(edit self, is_below: fn(T) -> Bool) {
  @block = @blocks[1..].partition_point(items => is_below(items[0]))
  @offset = @blocks[@block].partition_point(is_below)
}

pub fn Pile.below(self) -> edit T? { @blocks[@block].get(@offset - 1) }

pub fn Pile.remove_above(edit self) -> T? {
  if @offset < @blocks[@block].size { return @blocks[@block].remove(@offset) }
  next = @block + 1
  if next == @blocks.size { return none }
  removed = @blocks[next].remove(0)
  if @blocks[next].is_empty() { _ = @blocks.remove(next) }
  removed
}

// This loses the place, so seek again before any other call.
pub fn Pile.insert(edit self, take item: T) {
  @blocks[@block].insert(@offset, item)
  size = @blocks[@block].size
  if size > @max_block_size {
    upper = @blocks[@block].split_off(size / 2)
    @blocks.insert(@block + 1, upper)
  }
}
