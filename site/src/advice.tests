import ./scene { Layout, hex }
import ./tally { Pull }

fn advice_for(paint: Str, axis: Axis, misses: [Int]) -> Advice {
  pulls: [Pull; 6] = [misses[0], -misses[1], misses[2], -misses[3], misses[4], -misses[5]]
  Advice.of(hex(paint), axis, Tally { pulls })
}

expect advice_for("#b98a3e", :lightness, [9, -7, 8, -8, 7, -9]) == :change_to(hex("#d09f52"))
expect advice_for("#b98a3e", :lightness, [14, -2, 13, -3, 12, -4]) == :change_to(hex("#d09f52"))
expect advice_for("#94689c", :green_to_red, [-7, 6, -7, 6, -7, 6]) == :change_to(hex("#896d9c"))
expect advice_for("#7a665c", :blue_to_yellow, [4, -4, 2, -2, 0, 0]) == :keep_paint

// This gray has room for 20 steps darker, and a bias of 20.5 rounds to 21.
expect advice_for("#313131", :lightness, [-15, 25, -15, 25, -15, 27]) == :change_to(hex("#010101"))
expect advice_for("#313131", :lightness, [-15, 26, -15, 26, -15, 26]) == :out_of_reach
expect advice_for("#c6c6c6", :lightness, [25, -15, 25, -15, 25, -15]) == :change_to(hex("#ffffff"))
expect advice_for("#c6c6c6", :lightness, [26, -15, 26, -15, 26, -15]) == :out_of_reach

test "the advice says where each color goes" {
  for (layout, sentence) in [
    (Layout.grounds, "To look like #0a141e on #2f7fa6, use #d09f52 on #f7a41d."),
    (
      Layout.stripes,
      "To look like #0a141e between #2f7fa6 stripes, use #d09f52 between #f7a41d stripes.",
    ),
    (Layout.floor, "To look like #0a141e in the shadow, use #d09f52 in the light."),
  ] {
    company = Scene { layout, first: hex("#2f7fa6"), second: hex("#f7a41d") }
    expect Advice.change_to(hex("#d09f52")).sentence(hex("#0a141e"), company) == sentence
  }
}
