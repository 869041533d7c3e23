fn shape(axles: [Kilograms], spacings: [Int]) -> List<(Int, Int)> {
  group_axles(axles, spacings).map(group => (group.axle_count, group.load))
}

expect shape([1, 2], [1_800]) == [(2, 3)]
expect shape([1, 2], [1_801]) == [(1, 1), (1, 2)]
expect shape([1, 2, 4, 8, 16, 32], [3_200, 1_350, 5_700, 1_310, 1_310]) == [(1, 1), (2, 6), (3, 56)]
