import ./helpers { holds, ready_answers }

test "a question that points at another is held back until it's reworded" {
  text = """
    1. A car travels 100 km in 2 hours. What is its speed?
    a) 50 km/h b) 100 km/h
    2. In the previous question, how far does it go in 3 hours?
    a) 100 km b) 150 km
    3. Using your answer to question 1, how long does 200 km take?
    a) 2 h b) 4 h
    4. في السؤال السابق، ما وحدة الزمن؟
    أ) الساعة ب) الدقيقة
    5. Which question word asks about a place?
    a) Where b) When
    Answers: 1-a 2-b 3-b 4-أ 5-a
    """
  expect ready_answers(text) == ["50 km/h", "Where"]
  expect holds(text).filter_map(hold => hold?.name) == List.filled(3, "points_at_another")
  reworded = text.replace(
    "In the previous question, how far does it go in 3 hours?",
    "How far does a car go in 3 hours at 50 km/h?",
  )
  expect ready_answers(reworded) == ["50 km/h", "150 km", "Where"]
}
