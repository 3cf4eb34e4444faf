import ./ely { ely_with_harder_way, ely_with_harder_way_and_far_bus }
import ./keys { escape }
import ./player { Player, miss_the_nine, screen_after, tell_jo }

test "the phone gives her the words, and takes no time" {
  var player = Player()
  before = player.take_bus_to("College")
  screen = player.press("p ")
  expect screen.contains("555-0142") and screen.contains("I am on the 21 to College.")
  expect player.press(escape) == before
  expect player.press("p\r").contains("You called Sam")
}

test "once she'll be late, she's asked to phone ahead, and the trip goes on" {
  var player = Player(ely_with_harder_way("by 9:00").text())
  expect player.press(miss_the_nine).contains("Your bus is the 7 to Market. It comes at 8:40")
  expect player.press("p").contains("I need some help")
  _ = player.press(escape)
  before = player.press("hw ")
  expect before.contains("Time 8:41") and before.contains(tell_jo)

  var screen = player.press("p ")
  expect screen.contains("555-0100") and screen.contains("I will be late. I am at the Bridge stop")
  expect screen.contains("9:06.\"") and player.press(escape) == before

  screen = player.press("p\r")
  expect screen.contains("Time 8:41") and screen.contains("You told Jo that you will be late.")
  expect screen.contains("Your bus is the 9 to Church. It comes at 8:45")
  expect player.press("p").contains("I need some help") and player.press(escape) == screen
}

test "with no way left, P is the call for help, whether or not she has phoned ahead" {
  var player = Player(ely_with_harder_way("by 9:00").text())
  expect player.press("{miss_the_nine}w {each("", "p\r")}w ").contains("Press P to call Jo.")
  expect player.press("p").contains("I need some help")
  expect player.press("\r").contains("You called Jo and said where you were.")
}

test "she can go on without phoning, and phone from the bus" {
  var player = Player(ely_with_harder_way("by 9:00").text())
  screen = player.press("{miss_the_nine}w wa")
  expect screen.contains("You are on the 9 to Church.") and screen.contains(tell_jo)
  expect player.press("p").contains("I will be late. I am on the 9 to Church.")
  expect player.press("\r").contains("Ring the bell")
}

test "she isn't asked to phone if a fresh walk keeps her on time" {
  var player = Player(ely_with_harder_way_and_far_bus("by 9:00").text())
  expect player.press(miss_the_nine).contains("Time 8:36")
  expect player.press("w ").contains("Go to the Mill stop")
  expect player.follow_hints().contains("You made it to Work!")
}

test "she's asked before she leaves a trip" {
  expect screen_after("\rqq{escape}").contains("Going to Swimming Pool")
  expect screen_after("\rq\r").contains("Which trip")
}
