test "a caption has the first and last lines, cut short if they're long" {
  expect Sheet { text: "\n s1 \n" }.caption() == "s1"
  expect Sheet { text: "# Bài 1\ns1\n{"σ₁".repeat(20)}\n" }.caption()
    == "# Bài 1 / {"σ₁".repeat(15)}σ…"
}
