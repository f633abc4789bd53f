test "Amharic is spelled as it sounds" {
  expect romanize("መስከረም ጥቅምት ኅዳር ጥር ግንቦት ሐምሌ") == "meskerem tikimt hidar tir ginbot hamle"
  expect romanize("ዓርብ፣ ትምህርት ክፍል 2 (Lab)") == "arb, timhirt kifl 2 (Lab)"
  expect romanize("ታኅሣሥ") == romanize("ታህሳስ")
}

test "Ge'ez numerals" {
  expect read_number("፫") == 3
  expect read_number("፴") == 30
  expect read_number("፻") == 100
  expect read_number("፳፻፲፱") == 2019
  expect read_number("፲፱፻፹፫") == 1983
  expect read_number(each("", "፫፫", "፫፲", "፻፻", "3")) is none
}
