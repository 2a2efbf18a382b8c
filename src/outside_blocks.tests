import ./samples { sample }

test "a month that both sources miss is in no block, and is still found" {
  given =
    inputs.read(sample("N,Ash,,", "H,Ash,,", "N,2024-01,1 N,2024-03,1", "H,2024-01,2024-01,1"))
  expect find(given).map(gap => gap.words(given.patches)).join("; ")
    == "registry district N has no return for 2024-02; health area H has no return for 2024-02"
}
