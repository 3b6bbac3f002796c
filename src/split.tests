fn photos_of(sizes: [Size]) -> List<Enclosure> {
  sizes.map(size => Enclosure { name: "{size}.jpg", digest: "", file_size: 1, encoded_size: size })
}

fn divided_sizes(sizes: [Size], text_size: Size, limit: Size?) -> Text {
  "{divide(photos_of(sizes), text_size, limit).map(batch => batch.map(photo => photo.encoded_size))}"
}

test "base64 takes four bytes for every three or part of three, and a line break for every 76" {
  expect [0, 1, 3, 4, 57, 58].map(size => base64_size(size)) == [0, 6, 6, 10, 78, 84]
}

test "a message may be exactly as large as the limit" {
  expect divided_sizes([40, 50], 10, 100) == "[[40, 50]]"
  expect divided_sizes([40, 51], 10, 100) == "[[40], [51]]"
  expect divided_sizes([90, 1, 89, 90], 10, 100) == "[[90], [1, 89], [90]]"
}

test "there is one message if there are no photos, or no limit" {
  expect divided_sizes([], 100, 100) == "[[]]"
  expect divided_sizes([1 << 40, 1 << 40], 10, none) == "[[{1 << 40}, {1 << 40}]]"
}

test "every photo that can't fit alone is named" {
  expect divided_sizes([91, 90, 200], 10, 100) fails PhotosTooLarge {
    photos: photos_of([91, 200]),
    text_size: 10,
    limit: 100,
  }
}

test "a text that can't fit is refused" {
  expect divided_sizes([], 101, 100) fails TextTooLarge { text_size: 101, limit: 100 }
}
