import livesignals { Frame }

pub fn values(frames: [Frame]) -> List<Int> { frames.map(frame => frame.value) }
