type Number = Size where it < 12

test "a request has each of its erasures once, in as few spans as there can be" (
  batches: List<List<Number>>,
) {
  var request = Request { reference: "A", received: 0 }
  for batch in batches { request.add(batch.map(number => Size(number))) }
  expected = List
    .filled_by(12, number => Size(number))
    .filter(number => batches.any(batch => batch.any(each => each == number)))
  expect request.numbers() == expected
  expect request.spans.size == expected.count(number => not expected.has(number + 1))
}
