import json

fn saved_as(text: Str) -> Usage { json.decode_saved<Usage>(text) }

test "a usage is saved as the migrations write it" {
  expect saved_as(each("[[]]", "[[3],[]]")) == :unused
  expect json.encode(Usage.unused) == "[[]]"
  expect json.encode(Usage.unused.after_start(LetteringId(4))) == "[[4]]"
}

test "a waiver is unused again once all the starts in one way back are withdrawn" {
  usage = saved_as("[[2,3],[4]]").after_withdrawal(LetteringId(2))
  expect usage is :used(_)
  expect usage.after_withdrawal(LetteringId(each(3, 4))) == :unused
}

test "a later start is in every way back" {
  usage = saved_as("[[3],[4]]").after_start(LetteringId(5))
  expect usage.after_withdrawal(LetteringId(each(3, 4, 5))) is :used(_)
}
