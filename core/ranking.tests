test "the best score wins, then the incumbent, and then the earliest arrival" {
  var ranking = Ranking<Text, Int>.new()
  expect ranking.best("low") is none

  ranking.add("low", 1, 0)
  ranking.add("late", 5, 2)
  ranking.add("early", 5, 1)
  expect ranking.best("low") == "early" and ranking.best("gone") == "early"
  expect ranking.best("late") == "late"

  ranking.remove("early")
  expect ranking.best("early") == "late" and ranking.score("early") is none
  ranking.remove("late")
  expect ranking.best("late") == "low"
}
