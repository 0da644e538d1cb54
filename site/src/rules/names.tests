test "names are in one order, whatever their capitals, accents or first order" {
  ordered: List<Text> = ["Bo", "bo", "de Vries", "Élise", "Rep 2", "Rep 10", "Zoe"]
  expect in_order(each(ordered, ordered.reversed())) == ordered
}
