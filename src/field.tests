import ./plain

test "cropping keeps the middle, wherever the words are cut" {
  cells = plain.random_cells(1, each(130, 191, 192, 193), 50)
  margin = each(0, 1, 63, 64, 65)
  expect plain.after_step(cells, (edit made) => made.crop(margin)) == plain.cropped(cells, margin)
}
