const ann = Who { name: "Ann", is_you: false }
const bo = Who { name: "Bo", is_you: false }
const zoe = Who { name: "Zoë", is_you: true }

test "a round's headline has you first, and says when it's only a round of a match" {
  (winners, alone, in_match): (List<Who>, Text, Text) = each(
    ([zoe], "You win!", "You win the round!"),
    ([bo], "Bo wins", "Bo wins the round"),
    ([bo, zoe, ann], "You, Ann and Bo share the win", "You, Ann and Bo share the round"),
  )
  expect of_round(winners, false).text() == alone and of_round(winners, true).text() == in_match
}
