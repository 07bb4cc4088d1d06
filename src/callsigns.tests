fn respelled(word: Str) -> Text? { parse(word).map(callsign => "{callsign}") }

test "a callsign has one spelling" {
  expect respelled("K1ABC") == "K1ABC"
  expect respelled("k1abc-0") == "K1ABC"
  expect respelled("vk2xyz-15") == "VK2XYZ-15"
  expect respelled("A-01") == "A-1"
}

test "anything else isn't a callsign" {
  expect parse(each("", "-1", "K1ABCDE", "K1A-", "K1A-16", "K1A--1", "K1A-1-1", "K1A*", "É1A"))
    is none
}

test "callsigns sort by name, and then by SSID" {
  words: List<Text> = ["K1", "K1-2", "K1-10", "K1A", "W0Z"]
  expect words.reversed().filter_map(word => parse(word)).sorted().map(it => "{it}") == words
}
