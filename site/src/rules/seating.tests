test "a swap moves two guests to each other's tables" {
  var seating = Seating.in_order()
  seating.swap(1, 7)
  expect seating.guests_in(Circle { first_chair: 0, size: 4 }) == [0, 2, 3, 7]
  expect seating.guests_in(Circle { first_chair: 4, size: 4 }) == [1, 4, 5, 6]
  expect seating.guest_in(1) == 7
}

test "a saved seating isn't loaded if two guests share a chair" {
  expect json.try_decode<Seating>(`{"chairs":[1,0,2,3,4,5,6,7,8,9,10,11]}`) is not none
  expect json.try_decode<Seating>(`{"chairs":[1,1,2,3,4,5,6,7,8,9,10,11]}`) is none
}
