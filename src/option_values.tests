test "a number is digits, with one decimal at most" {
  expect ["0", "047", "4.1", "000.5", "360.0"].filter_map(text => read_tenths(text, 360))
    == [0, 470, 41, 5, 3600]
  for text in ["", ".", ".5", "5.", "4.10", "4.1.1", "4,1", "1e1", "+4", "-0", " 4", "4.x", "nan"] {
    expect read_tenths(text, 360) is none
  }

  expect read_tenths("360.1", 360) is none
  expect read_tenths("9".repeat(each(17..=20)), 360) is none
}

test "an offset may have a sign, and goes the short way around" {
  texts = ["4.1", "+4.1", "-4.1", "-0.4", "-0", "-179.9", "-180", "+180.0"]
  expect texts.filter_map(text => Offset.read(text)?.turn)
    == [41, 41, -41, -4, 0, -1799, 1800, 1800]
  for text in ["180.1", "-180.1", "+-4", "-+4", "--4", "++4", "-", "4.1E"] {
    expect Offset.read(text) is none
  }
}

test "a variation ends in E or W, and is printed with one decimal and a capital" {
  variations =
    ["26.5W", "7e", "007.0w", "0W", "0E", "180w"].filter_map(text => Variation.read(text))
  expect variations.map(variation => variation.turn()) == [-265, 70, -70, 0, 0, 1800]
  expect variations.map(variation => "{variation}").join(" ") == "26.5W 7.0E 7.0W 0.0W 0.0E 180.0W"
  for text in ["26.5", "W", "W26.5", "180.1E", "-7E", "+7E", "7N", "7EW", "7 E", "26.55W", "7é"] {
    expect Variation.read(text) is none
  }
}

test "a bearing is two figures from 0 to 360, and then M or T" {
  expect Bearing.read("047=052M") == Bearing { compass: 470, known: 520, is_true: false }
  expect Bearing.read("0.1=025.5t") == Bearing { compass: 1, known: 255, is_true: true }
  expect Bearing.read("360=360m") == Bearing { compass: 3600, known: 3600, is_true: false }
  for text in [
    "47=52", "47M", "=52M", "47=M", "47M=52", "47=52MT", "47=52E", "47=52=53M", "360.1=0M",
    "0=360.1T", "-1=0M", "0=+1M", "47.25=52M",
  ] {
    expect Bearing.read(text) is none
  }
}

expect ["0", "45", "45.1", "-1", "2.95"].map(text => SpreadLimit.read(text)?.tenths)
  == [0, 450, none, none, none]
