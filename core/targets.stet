// Where an update is to point its switches.
import ./cells { Cell }

// One of an update's entries.
pub data Move { switch: Cell, target: Cell }

// The signal that each of an update's switches is to follow. `moves` are the update's entries.
pub type Targets {
  pub readonly by_switch: Map<Cell, Cell> = Map(),
  pub readonly moves: ProofOnly<List<Move>> = proof_only([]),
}
  claim every switch: Cell { @by_switch.get(switch) == target_of(@moves, switch) }

pub fn Targets.new() -> Targets {
  claim result.moves.size == 0

  Targets {}
}

pub fn Targets.add(edit self, move: Move) {
  claim @moves == old @moves + [move]

  @by_switch[move.switch] = move.target
  @moves = proof_only(@moves + [move])
}

// The last target that's listed for a cell, if any is.
pub spec fn target_of(moves: [Move], cell: Cell) -> Cell? {
  claim if result is some(target) {
    any move in moves { move.switch == cell and move.target == target }
  }

  move = moves.last() else return none
  if move.switch == cell { move.target } else { target_of(moves[..moves.size - 1], cell) }
}
