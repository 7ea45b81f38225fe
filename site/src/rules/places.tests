import ./samples { plan_of }

test "an edge's route is spelled as it is in the places that are already saved" {
  plan = plan_of("6½", "12", "pbb", "2b", right_lean: :outward)
  expect Route.down_edge(3, plan, :right, 24)
    == Route { name: "panel 3 right", shape: "13 by 24, 1P2B inward, AB outward", last: 24 }
}

test "a seam's route is spelled as it is in the places that are already saved" {
  (first, second) = each((14, 12), (12, 14))
  expect Route.along_seam(4, Seam(first, second))
    == Route { name: "seam 4", shape: "14 onto 12", last: 12 }
}
