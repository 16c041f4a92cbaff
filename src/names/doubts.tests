test "a name is doubtful if a number of its own comes just before the depth" {
  doubtful = [
    "1210_5m.jpg", "1 210.5m.jpg", "Åsgard 2 1210m.jpg", "1200 - 1210m.jpg", "A-7_1m", "A1.5_1m",
    "A,77__1m", "_7- 1m", "7, 1m", "2 to 3-4m",
  ]
  for name in doubtful { expect parse(name)?.is_doubtful() == true }

  clear = [
    "1m", "A7_1210m.jpg", "A77_1m", "Å7_1m", "(7_1m", "7._1m", "A–7_1m", "7_A_1m", "- 1m", "1m_5",
  ]
  for name in clear { expect parse(name)?.is_doubtful() == false }
}

test "two numbers are doubtful whatever mix of signs and \"to\" joins them, but not other words" {
  joints = ["", " ", "_", "-", ",", "–", "—", "to", "To", "tO", "TO"]
  others = ["t", "o", "ot", "top", "and", ".", "+", "−", "…"]
  for first in joints {
    for second in joints[..] + others {
      for gap in ["{first}{second}_", "{second}{first} "] {
        expect parse("1200{gap}1210m.jpg")?.is_doubtful() == (joints.has(second) and gap != " to ")
      }
    }
  }
}
