import ./fixtures { town_with }

test "a home is free once its furniture is on a van, and taken once another's is carried in" {
  town = town_with([1, 0])
  (first, second) = (town.homes[0], town.homes[1])
  var street = Street.new(town, 480)
  street.load(0, 0, :home(first))
  expect not street.is_occupied(first) and street.is_occupied(second)

  street.advance_to(540)
  street.load(1, 1, :home(second))
  if not street.is_occupied(first) { street.unload(1, 1, :home(first)) }
  street.unload(0, 0, :storage)
  expect street.places == [:at(:storage), :at(:home(first))]
  expect street.log.map(event => Int(event.minute)) == [480, 540, 540, 540]
}
