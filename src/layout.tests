fn neighbors(layout: Layout, name: Str) -> Text {
  place = layout.find(name) else panic("no such place")
  layout.lanes.successors(place).map(next => layout.names[next]).sorted().join(" ")
}

test "a lane links each place to the next, in both directions and only once" {
  layout = parse("# The aisle\nexit a1 a2 a3\n\na2 s1  # a bay\r\ns1 a2 a2\n")
  expect neighbors(layout, "a1") == "a2 exit"
  expect neighbors(layout, "a2") == "a1 a3 s1"
  expect neighbors(layout, "s1") == "a2"
}

test "a car can't be parked at the exit, or at a place that isn't in the layout" {
  expect parse("exit a1").find(each("exit", "a2", "")) is none
}

test "a star after any mention of a place marks it, and isn't part of its name" {
  longest = "x".repeat(32)
  layout = parse("exit a1* a2 a3\na1 s1\na2* {longest}*# a3*")
  expect layout.starred.map(place => layout.names[place]) == ["a1", "a2", longest]
  expect neighbors(layout, "a1") == "a2 exit s1"
}

test "a star can't be on the exit, on its own, doubled or inside a name" {
  expect parse("exit a1\n{each("exit*", "*", "a1**", "*a1", "a*1")} a1") fails :bad_name(2)
}

expect parse("exit a1\na1 B2") fails :bad_name(2)
expect parse("# nothing") fails :no_places
expect parse("exit a1\nb1 b2") fails :no_way_out("b1")
expect parse("a1 a2") fails :no_way_out("a1")

test "a layout may have 2,000 places" {
  lane = "exit " + List.filled_by(2_000, i => "p{i}").join(" ")
  expect parse(lane).find("p1999") == 2_000
  expect parse("{lane} more") fails :too_many_places
}

test "a layout may have 10,000 links" {
  var text = ""
  for i in 0..1_000 {
    text.add("exit p{i}\n")
    for j in 1..10 { text.add("p{i} p{(i + j) % 1_000}\n") }
  }

  expect parse(text).names.size == 1_001
  expect parse("{text}p0 p500") fails :too_many_links
}

test "two places are linked just when they're side by side in some lane" (lanes: List<List<u8>>) {
  // The first lane gives every place a way out, and fixes their numbers.
  names: List<Text> = ["exit", "a", "b", "c", "d", "e"]
  all_lanes: List<List<Int>> = [[0, 1, 2, 3, 4, 5]] + lanes.map(lane => lane.map(n => Int(n) % 6))
  layout = parse(all_lanes.map(lane => lane.map(n => names[n]).join(" ")).join("\n"))
  for from in 0..6 {
    for to in 0..6 {
      is_beside = all_lanes.any(lane => any i in 1..lane.size {
        (lane[i - 1], lane[i]) == (from, to) or (lane[i - 1], lane[i]) == (to, from)
      })

      expect layout.lanes.successors(from).has(u32(to)) == (is_beside and from != to)
    }
  }
}
