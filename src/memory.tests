// These were measured, by making thousands of such blocks in the built program.
test "a block counts as what the allocator sets aside for it" {
  (bytes, measured) = each(
    (1026, 1311),
    (2600, 3121),
    (4000, 4375),
    (8000, 9358),
    (12_400, 16_389),
    (16_000, 16_187),
    (18_100, 19_988),
    (20_000, 20_234),
    (40_000, 40_495),
  )
  expect (Int(block_memory(u16(bytes))) - measured).abs() <= measured / 32
}
