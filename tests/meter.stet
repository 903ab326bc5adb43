// Measures real memory, which `heap_words` doesn't count.
import runtime
import tasks

const memory_limit = 256 << 20

// The runtime counts a task's memory only if the task has a limit.
pub const metered = tasks.Limits { memory: memory_limit }

// The bytes in use by a task that was started with `tasks.isolated(limits: metered, …)`.
pub fn memory_used() -> Int {
  memory_limit - (runtime.read(:memory_left) else panic("the task has a memory limit"))
}
