// Examples of the player's marks, and of the colors that they give the coins.
import ./look
import ./player { Player, left_arrow, right_arrow, screen_after }
import ./suspects { Status }

test "a sign and then letters mark coins, and the same again unmarks one" {
  screen = screen_after("+abc-de=fg+b h")
  expect screen.contains("marks + ± + - - = = ± ± ± ± ±") and screen.contains("1 against 0")
}

test "an arrow ends the marking or the accusation, and my pans and marks outlast both" {
  var player = Player.at_menu()
  expect player.press("4ab cd+e{right_arrow}f").contains("2 against 3")
  expect player.press("!a+{left_arrow}g").contains("3 against 3")
  expect player.press("!a+=b").contains("marks ± = ± ± + ±")
  weighed = player.press("\r")
  expect weighed.contains("no. 1 L= L= R= R= · R= L= · · · · · level")
  expect weighed.contains("2 weighings left") and weighed.contains("marks ± = ± ± + ±")
}

test "marks have no say in the verdict" {
  expect screen_after("=bcdefghijkl+a!a+\r").contains("You lose")
}

test "during play, a coin has the color of its mark, and not of what the record shows" {
  var player = Player(:purse)
  marked = [Status.maybe_heavy, :maybe_light, :genuine, :heavy_or_light, :heavy_or_light].map(
    look.coin_style
  )
  weighed = player.sees("+a-b=c ab cd\r")
  expect weighed.coin_styles() == marked and weighed.piled_styles().size == 4
  loading = player.sees("a ec")
  for screen in [weighed, loading] {
    for coin, style in screen.piled_styles() { expect style == marked[coin] }
  }

  // In the record, a coin that's waiting on a pan takes the pan's color.
  (left, right) = (loading.style_of("left"), loading.style_of("right"))
  expect left != right and loading.coin_styles() == [left, marked[1], right, marked[3], right]
  expect player.sees("!d").coin_styles()[3] == look.accused_coin
}

test "no two marks share a color, and a heavy coin's is the warm one" {
  colors = Status.all.map(status => look.coin_style(status).background)
  expect colors == [:numbered(220), :numbered(209), :numbered(117), :numbered(239)]
}
