pub fn block_count(displays: DisplayTable) -> Int { displays.blocks.size }
