test "a fixture's code leads back to it" (fixture: Fixture) {
  expect from_code(fixture.code()) == fixture
}

test "a damaged code is refused" {
  expect from_code(
    each("", "full-pocket", "full-huge-1", "full-pocket--1", "full-pocket-9999999999")
  ) is none
}
