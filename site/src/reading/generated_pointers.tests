// Writes questions that point at another in each way that README.md gives, and some that don't.
import ./helpers { outcomes }
import ./review { Review }
import ./worksheet { Choice, Worksheet }

const pointers = [
  "the previous question", "THE PREVIOUS\nQUESTION", "the previous questions", "the question above",
  "question 1", "Question (1)", "question no. 1", "question number 1", "question #1", "question ١",
  "question one", "questions 1 and 2", "question 12", "السؤال السابق", "السُّؤال السّابق",
  "ﺍﻟﺴﺆﺍﻝ ﺍﻟﺴﺎﺑﻖ", "بالسؤال السابق", "السؤال رقم ١", "السؤال رقم (1)", "للسؤال ١", "سؤال ١",
  "السؤال الأول", "السؤالين ١ و٢", "السؤالين السابقين",
]

// The pointer goes at #.
const stems = ["In #, why?", "Why is it so (see #)?", "Look at #.\nWhy?", "في #، ما السبب؟"]

test "a question that points at another is held back, whoever gave its answer" {
  pointer = pointers[each(0..pointers.size)]
  stem = stems[each(0..stems.size)].replace("#", pointer)
  for label in ["2. ", "Question 2: ", "س٢: "] {
    for options in ["a) x ✓ b) y", "a) x b) y\nKey: 2-a", "a) x b) y"] {
      var sheet = Worksheet("1. How? a) x ✓ b) y\n{label}{stem}\n{options}")
      expect outcomes(sheet) == ["x", "points_at_another"]
      sheet.rule(Review(sheet).findings[1].start, it => it.choice = Choice { stem, answer: "y" })
      expect outcomes(sheet) == ["x", "points_at_another"]
    }
  }
}

test "a question's own label points at no other" {
  opening = each(
    "Question 2: ",
    "Question Two: ",
    "**Question 2:** ",
    "Question No. 2: ",
    "السؤال رقم ٢: ",
    "السؤال الثاني: ",
    "2. Question 2: ",
    "2. For question 2: ",
  )
  expect outcomes(Worksheet("1. How? a) x ✓ b) y\n{opening}Why?\na) x ✓ b) y")) == ["x", "x"]
}

test "a question's own number points at another that has it too" {
  text = "Part A\n1. How? a) x ✓ b) y\nPart B\n1. In question 1 of Part A, why? a) x ✓ b) y"
  expect outcomes(Worksheet(text)) == ["x", "points_at_another"]
}

test "a question may speak of questions without pointing at one" {
  stem = each(
    "Which question word asks about a place?",
    "Which is a question one might ask?",
    "A test has 20 questions. 5 are hard. How many are easy?",
    "Ali gave each question 2 minutes. How long did he take?",
    "What was the previous answer to Ali's question?",
    "Q1 and Q3 are quartiles. Which is larger?",
    "لكل سؤال ٥ درجات. ما المجموع؟",
    "عدد الأسئلة ٢٠ فما نصفها؟",
    "ما السؤال الأول الذي طرحه المعلم؟",
  )
  expect outcomes(Worksheet("7. {stem}\na) x ✓ b) y")) == ["x"]
}
