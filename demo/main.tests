test "the text is damaged on a straight link, and whole on an interleaved one" {
  straight = Layout(codeword, :rectangular(1))
  expect send_over_link(straight, straight).count("#") == 17
  expect send_over_link(choose(burst: 4), choose(burst: 16)) == calm_text + stormy_text
}
