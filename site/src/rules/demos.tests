import ./summary

test "each demonstration shows what it's meant to" {
  found = Demo.all.map(demo => {
    image = summary.final_image(demo.bench())
    "{image.headline.replace("The final image is ", "")}: {image.sentences[0]}"
  })

  expect found == [
    "at 86.0 cm: It's real, upright and 4.0 cm tall (2.00×).",
    "at 79.4 cm: It's real, inverted and 3.6 cm tall (1.78×).",
    "at 81.4 cm: It's real, inverted and 2.1 cm tall (0.43×).",
    "There's no lens to form an image: Add one to the bench.",
    "at 25.0 cm: It's virtual, upright and 4.5 cm tall (3.00×).",
    "at infinity: It's upright and 2.9° tall.",
    "at infinity: It's inverted and 9.9° tall (4.00× in angle).",
    "at infinity: It's upright and 6.0° tall (3.00× in angle).",
    "at 48.0 cm: It's virtual, inverted and 4.8 cm tall (12.0×).",
    "There's no lens to form an image: Add one to the bench.",
  ]
}
