expect [0, 1, 2, 3, 51, 52].map(name_of) == ["Mabel", "Otto", "Lefty", "Aster", "Yew", "Aster 2"]

test "no two snails have the same name" {
  expect Set.of(List.filled_by(500, id => name_of(id))).size == 500
}
