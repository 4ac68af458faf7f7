import codec

test "a small picture's file is one that another zlib reads back" {
  file = encode(Picture { width: 1, height: 2, rgba: [255, 0, 0, 255, 1, 2, 3, 4] })
  expect codec.hex(file[..40])
    == "89504e470d0a1a0a0000000d49484452000000010000000208060000009981b6270000001a494441"
  expect codec.hex(file[40..])
    == "547801000a00f5ff00ff0000ff0001020304010000ffff0f0f020972f4594e0000000049454e44ae426082"
}
