test "a closed sea is no barrier to a family that's already past it, or not yet at it" {
  seas: Seas = [true, false, true, true]
  expect find(seas, [false, true, true, false, false]) is none
  expect find(seas, [true, false, false, false, false]) is none
  expect find(seas, [false, false, true, true, false]) == 1
}
