test "an id reads back as it's written" (number: Number) {
  id = DocumentId { device: "van_1", number }
  expect DocumentId.read("{id}") == id
}

test "an id needs a device's name and a number" {
  text =
    each("", "van1", "van1-", "-3", "van1-0", "van1--3", "Van1-3", "van1-3-4", "van1-1000000001")
  expect DocumentId.read(text) is none
}
