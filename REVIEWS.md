# Reviews

Bugs 1, 3, 5, 7 and 11 have since been fixed, within the limits that README.md gives. Those fixes also mended bug 15, and the "Solutions:" case of bug 4. The rest are open.

## 2027-01-08, at e2f923d

**What I tried.** I read over a hundred handwritten worksheets with a native build of the reader, and pasted each one that's quoted below into the page in Chromium, reading its JSON and its paper. On the page I also pasted over, undid, deleted and brought back a worksheet, reloaded, used two tabs and filled the storage.

These held up:

- **Spreading.** On 26 papers of 17 questions, and 26 of 6, with a passage and fixed options, every key was even and right.
- **Saved work** came back with the same papers and codes, and full storage was reported.
- **Odd and large input,** in the native build. 120,000 scrambles of the tests' own lines gave no panic. Worksheets of 999 questions in eight layouts took under 0.2 s each.

I didn't try printing, dragging or worksheets that older pages saved.

### Bugs

In each of these the question is **ready**, and reaches the bank and the papers.

**1. A negative answer loses its minus sign, so the key is wrong.**

```
1. Solve x + 4 = 0
a) 4
b) -4
c) 0
The answer is -4
```

The answer is -4, which is what the tutor wrote, or at worst the question is held back. The page gives no warning, and the bank and the paper's key say **4**. `Answer: -4` is read rightly. These go wrong too:

- The same question with `Answer -4` gives 4.
- `١- ٢ - ٩ = ...... (٧ ، -٧ ، ١١)` over `الإجابة هي -٧` gives ٧.
- `1. Solve x + 2 = 0 a) 2 b) -2 c) 0` and `2. Solve x + 3 = 0 a) 3 b) -3 c) 0`, over `Answers:` and a table's rows `1<tab>-2` and `2<tab>-3`, give 2 and 3.

**2. An answer that's an option's own words is taken for another option's letter.**

```
1. The symbol of carbon is (C - Ca - Co - Cu)
Answer: C.
```

The answer is C, or it's conflicting, since the tutor gave the options no letters and README.md lets an answer be an option's words. The page gives no warning, and says **Co**. So it does for `Answer: (C)`. These go wrong too:

- `1. He is ...... teacher. (the - an - a)` over `Answer: a.` or `Answer: A` gives "the". With just `Answer: a` it's rightly held back.
- `١- حرف الجر في "كتبت بالقلم" هو ...... (بـ - كـ - لـ)` over `الإجابة: ب` gives كـ, and not بـ.

**3. Letters in a question's own words become its options, and the key's answer goes to one of them.**

```
١- إذا كان أ : ب = ٢ : ٣ ، ب : ج = ٣ : ٥ فإن النسبة = ...... (٢ : ٥ ، ٥ : ٢ ، ٣ : ٥)
الإجابات: ١- أ
```

The options are the three in brackets, and the answer is `٢ : ٥`. Failing that it should be held back, as README.md says of options that are cut wrongly. The page gives no warning, and prints the question `إذا كان` with two options, of which `ب = ٢ : ٣` is right. These go wrong too:

- `1. Vitamin (A) and vitamin (B) are found in ...... (milk - salt - water)` over `Answers: 1-a` is the question "Vitamin", with the answer "and vitamin".
- The first worksheet below has the options "How are you?" and "......", and its real ones are gone.
- The second is ready as "Read the statements:", with the answer **"Sharks are mammals."** The real question is held back with no number and no answer.

```
1. Complete the dialogue:
A: How are you?
B: ......
(Fine, thanks - Good night - At home)
Answers: 1-a
```

```
1. Read the statements:
A. Whales are mammals.
B. Sharks are mammals.
Which of them is true?
a) B only
b) A only
c) both
Answers: 1-b
```

**4. A passage is cut short at a list, and its questions go out with only the top of it.**

```
اقرأ القطعة ثم أجب:
التعاون خلق كريم يحتاج إليه كل مجتمع.
ومن فوائد التعاون:
أ- نشر المحبة
ب- توفير الوقت
ولذلك حثنا عليه الدين.
١- من فوائد التعاون أ) توفير الوقت ب) التعب
الإجابات: ١- أ
```

Question ١ should have all five lines, since passages always travel with their questions. It has only the first, so it can't be answered from the paper. The list is held back as a question with no answer, and nothing marks question ١. These go wrong too:

- Under `Read the passage:`, the lines `Mona lives in Aswan.`, `Do you know her hobbies? She has three (reading - swimming - drawing).` and `She goes to the library on Fridays.` leave only the first as the passage of `1. She goes to the library on a) Fridays b) Mondays` (`Answers: 1-a`).
- Under `Read the passage, then answer the questions:`, the lines `Our city's air is dirty because of cars.`, `Solutions:`, `Use bikes` and `Plant trees` leave only the first as the passage of `1. One solution is to a) use bikes b) use cars` (`Answers: 1-a`). Here nothing at all is held back.

**5. A short text is lost, though the line above it says to read it.**

```
Read the letter:
Dear Ali, I will come on Sunday. Yours, Omar
1. Omar comes on a) Sunday b) Monday
Answers: 1-a
```

The letter should be the question's passage, as README.md says of text that's "under an instruction to read". The page gives no warning, and prints "Omar comes on" with no letter. These lose their text too:

- The same under `Read the email:`.
- `Questions 1 and 2 refer to the following:` over `A car travels 100 km in 2 hours.`, `1. Its speed is a) 50 km/h b) 200 km/h`, `2. In 4 hours it goes a) 100 km b) 200 km` and `Answers: 1-a 2-b`.
- A story whose title is `The Key`: `Read the passage, then answer the questions:`, `The Key`, `Mona lost her key on her way home. Her brother found it.`, `1. Who found it? a) her brother b) her mother` and `Answers: 1-a`.

**6. Crosses on the wrong options are printed, and give the answer away.**

```
1. Ice is
a) hot ❌
b) cold ✅
c) warm ❌
```

The paper should have "hot", "cold" and "warm", or the question should be held back. The page takes off the tick and gives no warning, so the students get `a) warm ❌ b) cold c) hot ❌`.

### Gaps for the owner to decide

README.md names or allows each of these, and each can hurt. The page gave no warning in any of them.

- **A star is always a tick.** `1. The set of natural numbers is a) N b) R* c) Z d) Q` has no answer, but is ready with the answer "R", and the star is gone.
- **A passage ends at its second subheading.** With `Part A: Choose the correct answer:` over question 1 and `Part B: Choose the correct answer:` over question 2, both under one passage, question 2 has none. Nor has it if `Answer: 1-a` stands under question 1, since that's a key.
- **An answer in other words isn't seen.** `Correct option is a` under a question doesn't conflict with the key's `1-b`. It may be printed too, as in the options `cold (صح)` and `warm answer is cold`. So is a last line of `good luck`, as `warm good luck`.
- **The editor's choice outlasts the reason for it.** She chooses Aswan under "Mona lives in Aswan.", and pastes a corrected sheet that says Giza in both the passage and the key. The bank has the new passage and Aswan. Her choice of "a and b" stands too when a paste reorders the options that it names.
- **A paste can drop her choice.** She overrules the key's "hot" with "cold" in `1. Ice is a) hot b) cold`. The tutor sends the same sheet in another order, with `2. Ice is a) cold b) hot`. Once that's pasted over it, the bank says "hot" again.
- **Copies.** Two that agree are both printed on one paper. With `Ice is` answered "cold" and `Ice is.` answered "hot", one key has both answers.
- **Other wording isn't recognized.** `The two before` was shuffled to the first place.
- **A line that isn't found as a question is left out.** Under question 1, `2 Fire is a) hot b) cold` is neither ready nor held back. If it's the last question and the key doesn't have its number, there's no warning.

## 2027-01-08, at a7b586b

**What I tried.** I looked where the review above didn't, all on the built page in Chromium: dragging, leaving questions out and then editing the text, printing, opening files, the CSV, mixed directions on the paper, and worksheets that older pages saved. I also pasted about 120 more worksheets. The code hasn't changed, so bugs 1 to 6 are still open.

These held up:

- **Older worksheets.** I made choices, locks and attachments, and left questions out, on 64 worksheets in the pages of 30182a4, 9268162, 62a69a0 and 2353dfd. In today's page the same questions were ready, with the same answers and locks. Their passages changed only as README.md says.
- **Printing** to PDF. Each paper begins a page, and is dark on white in dark mode too. After "Print keys", the browser's own Print gives the papers.
- **Dragging** in both directions, and undoing it, also with Ctrl+Z on an Arabic keyboard after a move by the arrow keys.
- **Files.** Those in UTF-16 or Windows-1256, and an empty one, were refused, and the good ones among them were read. Two that were cut short had their question held back.
- **Size.** Twenty files of 100 questions opened in under a second, and 26 papers of all 2,000 took about four.

I didn't try a touch screen, a real printer or a spreadsheet.

### Bugs

In each of these the question is **ready**, and nothing marks it.

**7. After a question is left out, an edit of the text gives its options or its answer to the question above.** Paste this, click `2.` in the preview, and choose "Left out":

```
1. Ice is (cold - hot - warm)
2. Fire is (hot - cold - wet)
3. Grass is (green - blue - red)
Answers: 1-a 2-a 3-a
```

The tutor drops that question too. Paste her new sheet over the old one at the Text step:

```
1. Ice is (cold - hot - warm)
2. Grass is (green - blue - red)
Answers: 1-a 2-a
```

Both questions should be ready as they're written, since the editor never touched either. "Grass is" is now left out, and "Ice is" goes to the bank and the papers with six options: `cold -`, `hot -`, `warm)`, `(green -`, `blue -` and `red`. The only warning is that no question has the key's 2. These go wrong too:

- Leave out question 2 of `1. Ice is a) cold b) hot` and `2. Fire is a) cold b) hot`. Paste the same with `Answer: b` under question 2. Question 1, which has no answer, is ready with **"hot"**, and there's no warning.
- Leave out question 2 of `1. Ice is`, `a) cold`, `b) hot`, `2. Grass is`, `a) green`, `b) blue` and `Answers: 1-a 2-a`. Type `c) red` under `b) blue`. "Ice is" gains the option "red".
- If the tutor's new sheet has a new question 2 in front of the one that was left out, the new one is left out, and question 1 takes its options.

**8. A question with no answer takes the answer line of something else, even in another section.**

```
1. Ice is a) cold b) hot
Section B
Complete: Fire is ......
Answer: hot
```

Question 1 should be held back, as SPEC.md says of a missing answer. It's ready with **"hot"**, and there's no warning. So it is over an example for the next questions: `Choose the correct answer:`, `Example: Fire is (cold - hot)`, `Answer: b` and `2. Milk is a) white b) black`.

**9. A passage goes with only the first of the questions that its heading names.**

```
Read the passage, then answer from question 1 to question 3:
Mona lives in Aswan. She walks to school.
1. Mona lives in a) Aswan b) Tanta
2. She goes to school a) on foot b) by bus
3. She is a a) pupil b) baby
Answers: 1-a 2-a 3-a
```

All three should have the passage. Questions 2 and 3 are ready without it, and there's no warning. The later questions lose it under `answer question 1 and question 2:`, `answer questions 1 up to 3:` and `اقرأ القطعة ثم أجب عن السؤال ١ والسؤال ٢:` too. Under the task `Choose the opposite in question 1 and question 2:`, `2. hot a) cold b) warm` is ready with no task.

**10. A key's number is cut at its comma, so the key is wrong.**

```
١- ٥ ÷ ٢ = أ) ٢ ب) ٢,٥ ج) ٣
٢- ٢ + ٢ = أ) ٤ ب) ٥
الإجابات: ١- ٢,٥ - ٢- ٤
```

The answers are ٢,٥ and ٤, or at worst both are held back. Question ١ is ready with **٢**. Question ٢ has "No answer", and the only warning is that no question has the key's 5. `Answers: 1- 1,500 - 2- 4` likewise gives 1 for `1. 1,000 + 500 = a) 1 b) 1,500 c) 15`.

**11. A question's line in the other language is printed with its blank at the wrong end.**

```
١- اختر الكلمة المناسبة لإكمال الجملة:
...... is your name?
أ) What ب) Who
الإجابات: ١- أ
```

The paper should have `...... is your name?`, as the preview does. From left to right it has `?is your name ......`, so the students get another question. `She went to ......` becomes `...... She went to`. Under `5. Choose the word that completes the sentence:`, the blank that begins `...... الولد إلى المدرسة` comes last.

With `٤- اختر العلامة المناسبة:` over `3 ...... 5` and `أ) < ب) >`, it's the preview that's wrong. It draws the numbers left to right and mirrors the signs, so the right answer reads as `3 > 5`.

**12. An option loses a comma or a minus sign of its own.**

```
1. Which line is punctuated correctly?
a) Dear Ali,
b) Dear Ali.
Answer: a
```

The answer is `Dear Ali,` with its comma, which is what the question is about. The bank has the options `Dear Ali` and `Dear Ali.`, so neither is right. These go wrong too:

- `١- ٢ - ٩ = ......` over the lines `أ) ٧ -`, `ب) ١١ -`, `ج) ٥` and `الإجابات: ١- أ` has the answer ٧.
- `1. The universal donor is (O-, A+, B-, AB+)` over `Answer: a` has the three options `O`, `, A+, B` and `, AB+`.

**13. Questions for numbered gaps are printed under other gaps' numbers.**

```
Read the passage:
Mona (1) ...... in Aswan.
She (2) ...... to school.
1. ...... a) lives b) live
2. ...... a) walk b) walks
Section B
3. Ice is a) cold b) hot
Answers: 1-a 2-b 3-a
```

README.md holds back a question that has no words and a gap's number, and the page does if the dots after `1.` and `2.` are taken out. With them, both are ready. On a new page, paper B still has the gaps (1) and (2), but its question 2 is "live" or "lives", and its question 3 is for gap (2).

**14. A table's empty cells and a program's indents are lost, so the question can't be answered.**

```
Use the table to answer:
Name<tab>Cats<tab>Dogs
Ali<tab><tab>3
Mona<tab>2<tab>
1. How many cats has Ali? a) 0 b) 3
Answers: 1-a
```

Ali's 3 should be under "Dogs", or the question should be held back. The paper has `Name Cats Dogs`, `Ali 3` and `Mona 2`, and the key says 0. In the same way, a question with `for i in range(3):` over an indented `x = i` and `print(x)` loses its indents, so nothing shows what's in the loop.

**15. Leaving a question out and marking it as a question again changes it.**

```
1. Ice is
a) cold
b) hot
Explanation: it melts.
Answer: a
Answers: 1-b
```

This is rightly held back as conflicting. Click `1.` and choose "Left out", and then click it and choose "Question". It should be held back again. Its answer line stays left out, and it's ready with **"hot"**. With `Model answer: a` and `Answers: 1-a` in place of the last three lines, the same clicks make an option of `hot Model`.

### Gaps for the owner to decide

README.md names or allows each of these, and each can hurt. The page gave no warning in any of them.

- **"Shuffle again" can't be undone.** After one stray click, nothing on the page brings back the keys to papers that are already printed.
- **A heading's numbers are trusted over the layout.** If a second passage's heading says `questions 1-2` by a slip, over questions 3 and 4, neither gets that passage. With `questions 1-3` on the first passage, question 3 gets the wrong one. `answer the questions (3)`, which may give the marks, gives the passage to question 3 alone.
- **Leaving out a line in a passage cuts the passage.** Leave out `Page 1 of 2` in its middle, and the questions get only the top. Mark the rest as "Passage", and they get only the bottom, until the top is marked "Opening of passage".
- **A passage that the editor marked doesn't gain a new first sentence.** If a pasted correction puts one in front, it's left out, and the questions stay ready.
- **A statement's own last brackets are its answer.** Under `Put (✓) or (✗):`, `1. The symbol of fluorine is (F).` has no answer, but is ready as "The symbol of fluorine is.", with False.
- **Any row of numbers and letters is a key,** even a student's, as `1-a` under `Ahmed's answers:` is.
- **Other wording isn't recognized.** Among lettered options, `(1) and (2)` and `Both animals` don't keep their question's order.
