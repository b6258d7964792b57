test "the sentences agree with their numbers" {
  expect describe_survey(Survey { wet_basins: 1 }) == "1 basin is wet, and there are no lakes."
  expect describe_survey(Survey { wet_basins: 5, lakes: 1, largest_lake: 2 })
    == "5 basins are wet. One lake joins 2 of them."
  expect describe_survey(Survey { wet_basins: 9, lakes: 2, largest_lake: 4 })
    == "9 basins are wet. The largest of 2 lakes joins 4 of them."
  expect describe_room(0) == "Full to its lowest lip, which is ringed."
  expect describe_room(1) == "1 drop short of its lowest lip, which is ringed."
}
