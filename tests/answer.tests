// Lets tests read an answer's loops, however many there are.

import ../kolam { Kolam }
import ../src/tracing { Loop }

pub fn drawn(answer: Kolam) -> List<Loop> {
  match answer.line {
    :one(line) => [line]
    :apart(loops: left, ..) => left
  }
}
