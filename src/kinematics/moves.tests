import model/runbook { Guide }
import model/samples { step }
import model/solids

test "each move begins where the one before it ended" {
  moves = plan([step(1.0), step(2.0), step(5.0)])
  expect moves.map(move => (move.from.at.x, move.to.at.x)) == [(1.0, 1.0), (1.0, 2.0), (2.0, 5.0)]
  expect plan([]).is_empty()
}

test "a tip is the pivot for its own step alone" {
  guide = Guide { tool: 0, pivot: solids.vector([0.0, 0.0, 650.0]) }
  moves = plan([step(1.0, attaches: [0]), Step { ..step(2.0), guide }, step(5.0)])
  expect moves.map(move => move.pivot) == [Vector.zero(), guide.pivot, Vector.zero()]
  expect moves.map(move => (move.from.at.x, move.to.at.x)) == [(1.0, 1.0), (1.0, 2.0), (2.0, 5.0)]
}

test "a tool is carried from the step after its mounting up to its removal" {
  moves =
    plan([step(0.0), step(1.0, attaches: [7]), step(2.0), step(3.0, detaches: [7]), step(4.0)])
  expect moves.map(move => move.tools) == [[], [], [7], [7], []]
}

test "tools can be carried together, swapped and mounted again" {
  moves = plan([
    step(0.0, attaches: [0, 1]),
    step(1.0, attaches: [2], detaches: [0]),
    step(2.0, attaches: [0], detaches: [1, 2]),
    step(3.0),
  ])

  expect moves.map(move => move.tools) == [[], [0, 1], [1, 2], [0]]
}
