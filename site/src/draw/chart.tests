expect money_marks(30_39) == [20_00] and money_marks(136_28) == [50_00, 100_00]
expect money_marks(1_33) == [50, 1_00] and money_marks(1) == [1]

test "any hill has a mark, and two marks are a line of text apart" (pence: u32) {
  most = Int(pence) % 1000_00 + 1
  marks = money_marks(most)
  expect 1 <= marks.size <= 2 and marks.all(amount => amount <= most)
  expect F64(marks[0]) * tallest / F64(most) > 13.0
}
