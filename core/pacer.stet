// Decides when a graph that may have garbage collects by itself. A collection takes time in
// proportion to the heap, so waiting until the graph has done as much other work keeps the cost of
// each call constant on average. Work is counted in words allocated and in what updates have read.

// Below this, a collection's fixed costs would outweigh what it could save.
const min_work = 256

// Reading an input costs less than a word of garbage does.
const reads_per_word = 2

pub type Pacer {
  // A collection is due when the heap's size plus the work of the reads since the last one reaches
  // this.
  threshold: Int = min_work,
  reads: Int = 0,
}

pub fn Pacer.new() -> Pacer { Pacer {} }

// A collection looks at every page, even one that's free.
pub fn Pacer.after_collection(heap_words: Size, pages: Int) -> Pacer {
  Pacer { threshold: heap_words + max(heap_words + pages, min_work) }
}

pub fn Pacer.note_reads(edit self, count: Int) { @reads += count }

pub fn Pacer.is_due(self, heap_words: Size) -> Bool {
  heap_words + @reads / reads_per_word >= @threshold
}
