// Sounding 3 repeats sounding 0, and nothing places sounding 5.
const water: List<Triangle> = [[0, 1, 2], [2, 1, 4]]
const repeats: List<Duplicate> = [Duplicate { index: 3, first: 0 }]

test "a sounding is ashore if it was never placed, and stranded if it lost its triangles" {
  expect find_ashore(6, water, repeats) == [5]
  expect find_stranded(6, water[..1], repeats, ashore: [5]) == [4]
  expect find_stranded(6, water[1..], repeats, ashore: [5]) == [0]
}
