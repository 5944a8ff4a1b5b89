const filled: List<Int?> = [7, 8, 9]
const gapped: List<Int?> = [7, none, 9, none]

expect ticks(filled, false) == [0, 0, 0, 0, 0, 1, 2, 2, 2, 2, 2]
expect ticks(filled, true) == [0, 0, 0, 0, 0, 1, 2, 2, 2, 2, 2, 1]
expect ticks(gapped, true) == [0, 0, 0, 0, 0, 2, 2, 2, 2, 2]
expect ticks([], true) == [0]
expect [neighbour(filled, 0, 1), neighbour(filled, 2, 1), neighbour(filled, 0, -1)] == [1, 0, 2]
expect [neighbour(gapped, 0, 1), neighbour(gapped, 0, -1)] == [2, 2]
