// No election gets this line any more, but an older record may have it.
test "a removal that an older version recorded is still described" {
  entry = ShownEntry { at: Moment.epoch(), officer: "Olga", event: :removed_voter, voter: none }
  expect describe(entry) == "Olga took someone who hadn't voted off the roll."
}
