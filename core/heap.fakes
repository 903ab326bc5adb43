import ./display_table { block_count }

// The sizes of the lists that `words` leaves out.
pub data Overhead { pages: Int, display_blocks: Int, pools: Int }

pub fn overhead_of(heap: SignalHeap) -> Overhead {
  Overhead {
    pages: heap.pages.size,
    display_blocks: block_count(heap.displays),
    pools: heap.pools.all.size,
  }
}
