# Reviews

## 2027-01-08, at e2f923d

**What I tried.** I read over a hundred handwritten worksheets with a native build of the reader, and pasted each one that's quoted below into the page in Chromium, reading its JSON and its paper. On the page I also pasted over, undid, deleted and brought back a worksheet, reloaded, used two tabs and filled the storage.

These held up:

- **Spreading.** On 26 papers of 17 questions, and 26 of 6, with a passage and fixed options, every key was even and right.
- **Saved work** came back with the same papers and codes, and full storage was reported.
- **Odd and large input,** in the native build. 120,000 scrambles of the tests' own lines gave no panic. Worksheets of 999 questions in eight layouts took under 0.2 s each.

I didn't try printing, dragging or worksheets that older pages saved.

### Bugs

In each of these the question is **ready**, and reaches the bank and the papers.

**1. A negative answer loses its minus sign, so the key is wrong.**

```
1. Solve x + 4 = 0
a) 4
b) -4
c) 0
The answer is -4
```

The answer is -4, which is what the tutor wrote, or at worst the question is held back. The page gives no warning, and the bank and the paper's key say **4**. `Answer: -4` is read rightly. These go wrong too:

- The same question with `Answer -4` gives 4.
- `١- ٢ - ٩ = ...... (٧ ، -٧ ، ١١)` over `الإجابة هي -٧` gives ٧.
- `1. Solve x + 2 = 0 a) 2 b) -2 c) 0` and `2. Solve x + 3 = 0 a) 3 b) -3 c) 0`, over `Answers:` and a table's rows `1<tab>-2` and `2<tab>-3`, give 2 and 3.

**2. An answer that's an option's own words is taken for another option's letter.**

```
1. The symbol of carbon is (C - Ca - Co - Cu)
Answer: C.
```

The answer is C, or it's conflicting, since the tutor gave the options no letters and README.md lets an answer be an option's words. The page gives no warning, and says **Co**. So it does for `Answer: (C)`. These go wrong too:

- `1. He is ...... teacher. (the - an - a)` over `Answer: a.` or `Answer: A` gives "the". With just `Answer: a` it's rightly held back.
- `١- حرف الجر في "كتبت بالقلم" هو ...... (بـ - كـ - لـ)` over `الإجابة: ب` gives كـ, and not بـ.

**3. Letters in a question's own words become its options, and the key's answer goes to one of them.**

```
١- إذا كان أ : ب = ٢ : ٣ ، ب : ج = ٣ : ٥ فإن النسبة = ...... (٢ : ٥ ، ٥ : ٢ ، ٣ : ٥)
الإجابات: ١- أ
```

The options are the three in brackets, and the answer is `٢ : ٥`. Failing that it should be held back, as README.md says of options that are cut wrongly. The page gives no warning, and prints the question `إذا كان` with two options, of which `ب = ٢ : ٣` is right. These go wrong too:

- `1. Vitamin (A) and vitamin (B) are found in ...... (milk - salt - water)` over `Answers: 1-a` is the question "Vitamin", with the answer "and vitamin".
- The first worksheet below has the options "How are you?" and "......", and its real ones are gone.
- The second is ready as "Read the statements:", with the answer **"Sharks are mammals."** The real question is held back with no number and no answer.

```
1. Complete the dialogue:
A: How are you?
B: ......
(Fine, thanks - Good night - At home)
Answers: 1-a
```

```
1. Read the statements:
A. Whales are mammals.
B. Sharks are mammals.
Which of them is true?
a) B only
b) A only
c) both
Answers: 1-b
```

**4. A passage is cut short at a list, and its questions go out with only the top of it.**

```
اقرأ القطعة ثم أجب:
التعاون خلق كريم يحتاج إليه كل مجتمع.
ومن فوائد التعاون:
أ- نشر المحبة
ب- توفير الوقت
ولذلك حثنا عليه الدين.
١- من فوائد التعاون أ) توفير الوقت ب) التعب
الإجابات: ١- أ
```

Question ١ should have all five lines, since passages always travel with their questions. It has only the first, so it can't be answered from the paper. The list is held back as a question with no answer, and nothing marks question ١. These go wrong too:

- Under `Read the passage:`, the lines `Mona lives in Aswan.`, `Do you know her hobbies? She has three (reading - swimming - drawing).` and `She goes to the library on Fridays.` leave only the first as the passage of `1. She goes to the library on a) Fridays b) Mondays` (`Answers: 1-a`).
- Under `Read the passage, then answer the questions:`, the lines `Our city's air is dirty because of cars.`, `Solutions:`, `Use bikes` and `Plant trees` leave only the first as the passage of `1. One solution is to a) use bikes b) use cars` (`Answers: 1-a`). Here nothing at all is held back.

**5. A short text is lost, though the line above it says to read it.**

```
Read the letter:
Dear Ali, I will come on Sunday. Yours, Omar
1. Omar comes on a) Sunday b) Monday
Answers: 1-a
```

The letter should be the question's passage, as README.md says of text that's "under an instruction to read". The page gives no warning, and prints "Omar comes on" with no letter. These lose their text too:

- The same under `Read the email:`.
- `Questions 1 and 2 refer to the following:` over `A car travels 100 km in 2 hours.`, `1. Its speed is a) 50 km/h b) 200 km/h`, `2. In 4 hours it goes a) 100 km b) 200 km` and `Answers: 1-a 2-b`.
- A story whose title is `The Key`: `Read the passage, then answer the questions:`, `The Key`, `Mona lost her key on her way home. Her brother found it.`, `1. Who found it? a) her brother b) her mother` and `Answers: 1-a`.

**6. Crosses on the wrong options are printed, and give the answer away.**

```
1. Ice is
a) hot ❌
b) cold ✅
c) warm ❌
```

The paper should have "hot", "cold" and "warm", or the question should be held back. The page takes off the tick and gives no warning, so the students get `a) warm ❌ b) cold c) hot ❌`.

### Gaps for the owner to decide

README.md names or allows each of these, and each can hurt. The page gave no warning in any of them.

- **A star is always a tick.** `1. The set of natural numbers is a) N b) R* c) Z d) Q` has no answer, but is ready with the answer "R", and the star is gone.
- **A passage ends at its second subheading.** With `Part A: Choose the correct answer:` over question 1 and `Part B: Choose the correct answer:` over question 2, both under one passage, question 2 has none. Nor has it if `Answer: 1-a` stands under question 1, since that's a key.
- **An answer in other words isn't seen.** `Correct option is a` under a question doesn't conflict with the key's `1-b`. It may be printed too, as in the options `cold (صح)` and `warm answer is cold`. So is a last line of `good luck`, as `warm good luck`.
- **The editor's choice outlasts the reason for it.** She chooses Aswan under "Mona lives in Aswan.", and pastes a corrected sheet that says Giza in both the passage and the key. The bank has the new passage and Aswan. Her choice of "a and b" stands too when a paste reorders the options that it names.
- **A paste can drop her choice.** She overrules the key's "hot" with "cold" in `1. Ice is a) hot b) cold`. The tutor sends the same sheet in another order, with `2. Ice is a) cold b) hot`. Once that's pasted over it, the bank says "hot" again.
- **Copies.** Two that agree are both printed on one paper. With `Ice is` answered "cold" and `Ice is.` answered "hot", one key has both answers.
- **Other wording isn't recognized.** `The two before` was shuffled to the first place.
- **A line that isn't found as a question is left out.** Under question 1, `2 Fire is a) hot b) cold` is neither ready nor held back. If it's the last question and the key doesn't have its number, there's no warning.
