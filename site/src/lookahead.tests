test "every landmark in every plaza can be photographed from several spots" {
  expect spots_for(each(Plaza.all), each(Landmark.all)).size >= 4
}
