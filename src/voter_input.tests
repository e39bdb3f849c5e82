expect addresses("A@x.org,b@x.org; c@X.org\r\n\td@x.org\n")
  == ["a@x.org", "b@x.org", "c@x.org", "d@x.org"]

expect addresses("\u{feff}a@x.org\u{202f}b@x.org\u{a0}c@x.org\u{3000}")
  == ["a@x.org", "b@x.org", "c@x.org"]

expect addresses(each("", " ,", "ann meier@x.org", "a@x.org b@")) fails _

fn read(pasted: Str) -> List<Text> {
  new_paper_voters(store.Table(), "id", pasted).map((number, name) => "{number}={name}")
}

expect read("\u{feff}101,Paul\r\n\n a7 \t Meier,  Pablo\t\r007, Pia\n7, Pete\nä1, Zoë\n")
  == ["101=Paul", "A7=Meier, Pablo", "007=Pia", "7=Pete", "Ä1=Zoë"]

expect read("a7, Pablo Ruiz\nA7\tPABLO  RUIZ") == ["A7=Pablo Ruiz"]
expect read("{"9".repeat(20)}, {"é".repeat(100)}").size == 1
expect read(each("", " \n\t\n")) fails e and e.message == "Enter a paper voter."

test "a refusal gives the first bad line, counting blank ones" {
  bad: Text = each(
    "107",
    "107 Pam",
    "107,",
    "107, \u{200b}",
    ", Pam",
    "10 7, Pam",
    "10-7, Pam",
    "ann@x.org, Ann",
    "{"9".repeat(21)}, Pam",
    "107, {"a".repeat(101)}",
    "b2, Peggy",
  )
  expect read("B2, Phil\n\n{bad}\nworse") fails e and e.message.starts_with("Line 3 ")
}

test "a number that's shown can be typed in again" (typed: Text) {
  expect staff_number(staff_number(typed)) == staff_number(typed)
}
