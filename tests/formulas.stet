// Formulas that the tests and the scripts share.

pub fn sum(inputs: [Int]) -> Int { inputs.sum() }

pub fn sum_plus_one(inputs: [Int]) -> Int { inputs.sum() + 1 }

pub fn difference(inputs: [Int]) -> Int { inputs[0] - inputs[1] }

pub fn plus(inputs: [Int], amount: Int) -> Int { inputs[0] + amount }

pub fn times(inputs: [Int], factor: Int) -> Int { inputs[0] * factor }

pub fn divided(inputs: [Int], divisor: Int) -> Int { inputs[0] / divisor }

pub fn count_steps(count: Int, _inputs: [Int]) -> Int { count + 1 }
