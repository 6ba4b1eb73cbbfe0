test "a time can be typed in several ways" {
  expect parse(each("7:05", "07:05", "705", "0705", "7.05", " 705 ", "７：０５")) == 425
}

test "the small hours belong to the end of the day" {
  expect parse(each("0:15", "0015", "24:15", "2415")) == 1455
  expect parse("3:59") == at(27, 59)
  expect parse("400") == day_start
}

test "half a time isn't a time" {
  expect parse(each("", "7", "70", "121", "7:", "7:5", ":05")) is none
}

test "nor is nonsense" {
  expect parse(each("760", "28:00", "-705", "+705", "7:05:00", "00705", "noon", "七時")) is none
}

test "every time reads back as it's shown" (time: Minute) { expect parse(show(time)) == time }

test "no text makes the parser panic" (text: Text) { _ = parse(text) }
