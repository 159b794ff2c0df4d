# Worksheet to Question Bank

Tutors send their quizzes as plain text, in a mix of Arabic and English. This web page lets an editor turn those worksheets into a bank of multiple-choice questions, and the bank into shuffled practice papers, each with its own key. It keeps each question with its reading passage, and holds back any question whose answer is missing or in doubt.

The page has no server, so worksheets stay in the browser. It's written in Stet, whose pages are experimental, and it has only been tried in Chromium.

## From a worksheet to a paper

Run `stet run --watch` in this folder, and open the address that it prints. Paste this worksheet, and click **Find the questions**. You can also open .txt files, or try a sample.

```
Science quiz
Read the passage:
Mona lives in Aswan, beside the Nile.
1. Mona lives in a) Cairo b) Aswan c) Tanta
Section B
2. Ice is a) cold b) hot
٣- عاصمة مصر أ) الجيزة ب) القاهرة
4. Milk is a) white b) black
Answers: 1-b 2-a 3-b
```

The page says "3 ready" and "1 held back", since the tutor's key has no answer for question 4. Click **Papers**, and then **Paper as text**. If this is your only worksheet, you get this paper:

```
Practice paper
Paper A, code 2091

١) عاصمة مصر
أ) الجيزة
ب) القاهرة

Read the passage, then answer question 2:
Mona lives in Aswan, beside the Nile.

2) Mona lives in
a) Tanta
b) Aswan
c) Cairo

3) Ice is
a) hot
b) cold
```

**Key as text** gives its key:

```
Answer key (Paper A, code 2091)
١- ب) القاهرة
2- b) Aswan
3- b) cold
```

With a real worksheet, check how it was read before you print anything.

1. Step through **Questions**, **Options**, **Passages** and **Key**. The preview shows the worksheet cut into pieces, and each bar in it is a *boundary* between two of them.
2. To move a boundary, drag it, or select it and press ← or →, which go the way they point in either language. Click a word to add a boundary, or click a bar to change or remove it. Mend typos at the **Text** step, and undo with Ctrl+Z.
3. At the **Key** step, settle a doubtful answer by clicking the right option, or copy a note that asks the tutor. Clicking "white" there makes question 4 ready.
4. **Bank** has the ready questions of every worksheet, and **Papers** prints or downloads them shuffled.

A *task* is an instruction that a tutor wrote once over several questions, such as "Choose the opposite of each word:". The editor's *ruling* on a question is her choice of answer, her lock on its options' order, and the passage and the task that she attached.

## What is proved, and what is only tested

**The proofs begin after a worksheet has been read.** Reading it is guesswork, and is only tested. That includes where each question, option, passage, task, section and key begins and ends, what's left out, and which option an answer means. So a misread question can be ready with the wrong answer, or without some or all of its passage. [What to look for](#what-to-look-for) lists the known ways.

Whatever the page draws, prints, downloads or stores is only tested too, and no proof rules out a crash. The tests run handwritten and generated worksheets whose answers are known, and work the page as an editor would.

These things are proved for every input. Each is followed by what's only tested of the same subject.

**Papers**

- A shuffled question has the same options and the same answer as in the bank. The key gives that option's letter and no other's, under the question's number on the paper.
- A question keeps its options' order if the editor locked it, if it's a true-or-false statement, or if an option was recognized as referring to others. Recognizing those is only tested.
- A paper has as many questions as were asked for, or the whole bank, and none more often than the bank has it. All the papers of a set have the same ones. Gathering the bank, and that any question may be picked, are only tested.
- When answers are spread, one that's free to move has a letter that's right at most once more than any other, among questions with as many options. So a student who ticks one letter throughout gets no more than its share, rounded up, unless all of that letter's answers are in questions that keep their order. It's only tested that no other choice is more even, and that the rest is fair chance.
- Spreading changes only the order of options, and a paper doesn't depend on how many were asked for. The papers' codes are only tested.

**Which questions are ready**

- A question is ready only if the editor chose its answer, or if the tutor gave at least one and all of them were read as the same option. That counts ticks, answer lines, the marks that were cut from a statement, and the key's entries.
- If the numbers go back to 1, or two questions share one, a question takes entries only from the matching section of a key that has as many sections as the worksheet. Failing that, only the editor's choice makes it ready. Comparing the sections' numbers, scripts and names is only tested.
- A question whose options were found doubtful is ready only if the editor chose its answer. One that was found to point at another question, or to show its answer, is never ready. Finding those is only tested.
- If two copies of a question have different answers, each is held back unless the editor chose its answer, and comparing them holds back nothing else. That's proved of copies with the very same words, passage, task and options. Looser copies are only tested, and so is that every screen uses the comparison.
- No question is held back without one of the [listed reasons](#questions-that-are-held-back). Noticing that a question mentions a passage is only tested.
- Nothing is proved of questions that have only numbers and signs, or of the direction in which anything is drawn.

**Passages and tasks**

- A ready question has the passage and the task that the editor gave it, none if she said so, and otherwise those that were found for it. It has them in the bank's records and on a paper. A paper has a passage once, over its questions in the tutor's order, and has together the questions with the same task and no passage. Which questions a passage reaches, and which passages are in a row, are only tested.
- If only subheadings, tasks, blank keys and left-out lines come between a passage and its first question, that question is never ready without it. This leaves out exam headings, headings that name their questions, and the editor's attachments.
- A passage that has text of its own also has each "Opening of passage" since the last question, key or other passage. Which lines those are, and their order, are only tested. Nothing is proved of where a passage ends, so it may not be whole.
- A task that names no questions is found for just those under it, until something ends it, and one that names a question outranks it. What ends a task, and which questions it names, are only tested.
- A task has its instruction, and each "Rest of task" up to its first question or whatever ends it. If only those and a passage come between them, the task is found for that question. This leaves out a passage whose heading is an instruction, a task that names its questions, and a question with an exam heading. The order of those lines, lines of marks among them, and the text under "Read and choose:" are only tested.

**The editor's work**

- Each boundary that she set is there, with the kind that she gave it, and each that she removed is gone. Every word is in exactly one piece. Carrying her boundaries through an edit of the text is only tested.
- No option, answer line or other part of a left-out question goes to another question, unless she marked that piece herself. It's only tested that the same question stays out after an edit, and that none of its lines joins a task.
- A new choice counts only while the question has the words and the task that it had then, and the option that she chose.
- When a boundary moves, each question keeps its ruling, and an attachment follows its passage or task. Adding or removing a boundary changes no saved ruling, though a question that then begins at another word may lose its own.
- After a keystroke away from the start of a ruled question or an attached text, each ruling is on the word that it was on. After any other edit, a question keeps its ruling if it alone has the same words and options in the same order, or else if its number singles it out. An attachment follows a passage or task that's known by its text. Which edits count as keystrokes, and the other ways of knowing a question, are only tested.
- In a worksheet that an earlier page saved, no question takes another's ruling, and one that's found keeps its lock and its task. Its choice counts only for the words and the option that she saw, apart from ticks, commas between options, marks on true or false, and lines above the question. Bringing the worksheet up to date keeps its title and its text, and giving its passages their openings changes none of her boundaries. The rest of that job is only tested.

## The rules

### Questions and options

The page reads numbers such as `3.`, `Q3`, `٣-` and `س٣:`. Options may be lettered `a b c`, `أ ب ج` or `أ ب ت`, numbered, or listed in one pair of brackets. `ء` after `ج` is the fourth letter, and a paper prints it as `د`. Arabic is read in the same way whether it has the usual letters, a PDF's shapes of them or the Persian ی and ک, and the bank keeps the tutor's characters.

**Letters or a list.** What seem to be lettered options may have a blank among them, and then a list in brackets that ends the last or stands alone under it. A blank is a row of dots, dashes or strokes, a box or empty brackets, and dots inside that list don't count. The list is the options, and all before it is the question's words, only if one of these is true:

- A blank stands between the last letter and the list, as in `Vitamin (A) and vitamin (B) are found in ...... (milk - salt - water)`.
- The list has a line to itself.
- The letters all end in colons, as a dialogue's `A:` and `B:` do.

Otherwise the letters are the options, and each keeps its brackets and dots, as `ب) (٣ ، ٥ ، ٧ ، ...)` and `b) (b - c - d - ...)` do. If there are just two, the question is held back as "Options may be misread" until the editor chooses the answer, mends the boundaries or marks both letters as options herself.

This rule can go wrong with no warning. Real options that meet one of the three conditions are taken for words, as sequences lettered `أ:` and `ب:` are, or a last option such as `c) either ... or (x - y)`. Letters in a question's words that meet none are taken for its options, unmarked if there are three or more or there's no blank between the first and the list. And a list always outranks numbered options, so sequences that are numbered `(1)` and `(2)` are torn apart until the editor mends them.

**Lettered statements.** A numbered question is held back if an unnumbered one follows its options directly with another kind of letters, since those options may be statements that the second asks about. Letters differ by their script, capitals or punctuation, as `a)` does from `A.` and `a.`. The editor removes the boundaries between the two, or chooses the answer. Statements that are lettered just as the options under them aren't noticed, and the unnumbered question is ready if it has a tick or an answer line of its own.

**Numbers and signs.** A question may have only numbers and signs, as `2 ...... 3` over `a) < b) > c) =` does. It's found and judged like any other, numbered or not, however its options share their lines, and in a list such as `(+ ، - ، × ، ÷)`.

A question that begins with a number, a dash, `/` or `:` with a space on each side, and then a digit, as `5 - 3 = ......` does, keeps that number in its words and has none of its own. But in a run of two or more that are numbered one by one with the same sign, the numbers are labels if the run starts at 1, or if one question's words begin with a letter. So `1 - 1 = ......` over `2 - 1 = ......` are questions 1 and 2, and `11 - 3 + 4` over `12 - 9 - 4` are sums. The editor settles either by typing a number such as `11.` in front. `5- 3` and `5 - x` are always question 5.

**Options that refer to others,** such as "All of the above", "None of the mentioned", "Otherwise", "أ و ب", "كل المذكور" and "خلاف ذلك", keep their question's order. A phrase with ما or مما counts whether or not a space follows that word. Other wording, such as "Both animals", "The two before" or `(1) and (2)` among lettered options, needs the editor's lock, which is "Keep this order" at the Options step. She can lock any question, but can't unlock one that seems to refer to others, even after a false alarm such as the preposition "above".

### Answers

The tutor may give an answer in a key, on an answer line or by a tick, and all of them have to agree. An answer may be a letter in either script, or the option's words.

- The script of its digits makes no difference, unless two of the options differ in nothing else.
- A number that may mean one option's place or another's value is conflicting. So is `a) >` if that sign is another option, and a letter with a sign of its own, such as `A+`, unless that's the very option that has the letter.
- After a space or a tab, a dash that's joined to a digit may be a minus or a separator, as in `The answer is -4` and the key's `1 -4`. If the two readings give different options, the question is conflicting, and if only one fits, that's the answer.
- A dash after a colon or another separator is always a minus, as in `Answer: -4` and `1- -4`. One that's spaced on both sides or on neither, as in `Answer - 4` and `1-4`, never is. A negative option isn't found if it has its sign last, or a space after it.

**An answer line** may be under its question, after its last option, or in brackets before its first. It's written as `Answer: Cairo`, `Answer - Cairo` or `الإجابة/ القاهرة`. One that gives just a letter may also be `Answer (b)`, `Ans. b`, `The correct answer is b` or `Key: b`, or have that letter under `Answer:`. An answer in other words, such as `Correct option is a`, isn't seen, so it can't conflict with the key.

- An answer line with no letter or digit is a space for the student, unless it's a tick, a cross or an option's own sign, as in `Answer: >`. A row of dots or dashes is always a space.
- `Answer: 2a` is the answer of the question above it. `Answer: 2-a` is the key's entry for question 2, unless it repeats an option just above it.

**A key** can be a list, a row or a table. A heading such as `Answer:` with nothing under it is no key, and the part of an entry that runs on to the next line isn't seen.

- A table is a row of numbers over a row of letters, and a second row of letters isn't seen. It may have only spaces, bars, dashes, slashes, stars, brackets or punctuation among its letters, and no mathematical sign, tick, cross or other symbol after one. Options that are only such punctuation, as in `a) - b) /`, are read as a table too, unless they all differ and the line above has a blank or a sign.
- Directly after a key, a sum with no blank or question mark may be read as more of that key, if its options are on the same line and look like entries, as in `2. 5 + 3 = a) 9 - 1 b) 7`.
- Where the questions' numbers go back to 1, the key's sections are paired with the worksheet's in order, and a question takes entries only from its own. They aren't paired if their numbers, scripts or names differ, or if only some of them are above their questions. A question with no paired section is held back if the key has its number, even if no other question has it.
- A doubled 1, as in 1, 1, 3, counts as going back to 1, so a key of 1, 2, 3 answers none of the three. Any other doubled number holds back only its two questions.
- A question is held back too if the key has its number only under the name of another of the worksheet's sections. Otherwise numbers that never go back to 1 count as one series. So if a section's question 1 wasn't found, and the key has no such names, a number that only one question has gets every entry with it.

**A tick** is any of ✓ ✔ ✅ ☑ √ in round or square brackets, with or without spaces inside, at either end of an option. So is a bare ✓ ✔ ✅ ☑ or `*`, and a last remark such as `(correct answer)` or `(الإجابة الصحيحة)`. A tick is left out of the bank and the papers.

- A tick may come just before an option's final full stop, as in `Giza (✓).`, and the full stop stays.
- A bare √ is a tick only when it comes last in its option, after a space. Any other is a square root. A mark that's the whole option, or is in the middle of one, is just text.
- A tick that begins a line is on the option that follows. One that stands apart between two options on a line is on the first, however wide the gaps. A bare tick or a star that's joined to the next letter or its bracket, as in `*c) Cairo` and `✓(c) Cairo`, is on that option.
- If there are just two options, one being True, صح, صحيح, صحيحة or صواب with a tick, and the other False, خطأ, خاطئ, خاطئة or غلط with a cross, both marks stay as text and give no answer. A key may then give just the word. A cross is × ✗ ✘ ❌ x or X. Either mark may be bare or in brackets, at either end or before the letter, and capitals don't matter.
- With other words, a third option or no such cross, the tick is an answer, and so is one more tick besides those two marks. A list with brackets inside its brackets, as in `(صح (√) - خطأ (×))`, is held back until the editor marks its options.

### Sections

`Question One:` to `Question Ten:`, and `السؤال الأول:` to `السؤال العاشر:`, are *exam headings*. Any other section's heading, such as `Section B` or `ثانيًا:`, is a *subheading*. An exam heading that goes on to ask for a passage to be read is that passage's heading as well.

- `Question 2:` or `س٢:` is an exam heading too, if it gives an instruction or heads a passage, and has numbered questions in place of its own options. The instruction may be on the next line. A key may name any exam's sections that way, as in `س٢: ١- ب`, one to a line, but `س٢: ب` is the entry for question 2.
- An exam heading that's followed directly by its own options is a question with that number. So is one that's only the first line of a single question, unless it's an instruction such as "Choose the correct answer". One that has a question mark, and neither options nor numbered questions under it, is a question that's held back.
- Once an exam heading has begun a section, the next one ends that section even if it's a question. One that stands over a single question also ends a passage whose questions are numbered another way.
- A line such as `ثانيًا: الصناعة` directly under a passage's text is part of the passage. An exam heading never is, and nor is a bare name such as `Part A` or `أولًا:` if the next line begins a question.
- A subheading that gives an instruction, on its own line or the next, is no part of a passage either, as in `Part A: Choose the correct answer`. That instruction is known by a verb such as "complete" or "اختر" together with a word such as "sentences" or "التكملة", or by a command and a final colon. Other wording needs the editor to mark the boundary.

### Passages

**What counts as one.** A passage may have a heading such as `Read the passage:`, `Passage 1:`, `النص الأول:` or `Questions 1 and 2 refer to the following:`. Text with no heading is a passage only if it has 25 words or more, or is under an instruction to read. A passage keeps a verse that it quotes after `قال الشاعر:`, and a line such as `Solution: a dam was built.`

- An instruction to read is one that's no task and asks to read, such as `Read and choose:` or `اقرأ ثم اختر:`. So is any line that begins with "Read" or `اقرأ`, ends in a colon and is no task or question, such as `Read the letter:`, which may have a section's name in front. The text under it is a passage however short, and the instruction counts as its heading. With no text under it, or only marks, its questions need none.
- Under a task, a passage's heading or another such line, `Read the letter:` is only one more line of that text.
- Short lines are left out, unless they open a passage, under any other line that's no task, such as `Choose the correct answer`, `Study the table:`, `Question 3 refers to the following:` or `Read the letter.` with no colon.
- They're left out too under a line that asks for only the questions or the instructions to be read, as `Read the following instructions:` does. That's known by a short list of words, so `Read the instructions on the box:` keeps its text.
- Between a passage's heading and its questions, a line such as `The Key` or `Solutions:` is text, if it has text directly under it and no entries of a key follow. A short numbered line there counts as an entry.

**Its opening.** A passage with no heading of its own begins just under the nearest instruction or section's heading above it, if no question, key or other passage comes between them. The lines above its first long one, such as `Dear Ali,` or a story's title, are its *opening*, with or without blank lines among them, and are no part of a task. Lines above a passage's own heading, such as `Passage 1:` or `قال الشاعر:`, are no opening.

- Only a line that just gives marks is left out of an opening. Any other goes with the passage, even an example or a direction, until the editor moves the boundary. Lines that she moves it past join the piece above.
- The preview calls the lines above such marks "Opening of passage". The editor can mark any lines that way, and they go at the top of the next passage, unless a question or a key comes first.
- Short lines with no instruction or section's heading over them are left out, since they may be the worksheet's title or a space for a name. A line that the editor marks as a task gives no opening either, so she moves the passage's boundary too.
- A line such as `Unit 3` or `Grammar` is the worksheet's title, and no section's heading, if a space for a name is under it, or if it's above the first question and has a word such as "quiz" or "revision". It isn't the title if another heading or an instruction stands over it.
- `Read the letter:` or `Read the letter.` counts as the instruction if there's no other. A task with no colon keeps a next line that reads as its own end, as one that begins with a small letter does.
- A short line that reads as a heading, an instruction or a question is one, even the title "Exercise and Health", so the opening begins under it.
- If typing takes the instruction away, a question to which the editor attached the passage is held back until she mends it or attaches the passage again.

**How far it reaches.** A passage has the questions that follow it. It never reaches past a key, or past the next passage unless the two are in a row.

- A heading between a passage and its first question doesn't end the passage, except that a passage under an exam heading ends at the next exam heading.
- If a passage comes after some of its section's questions, and has none of its own when the next exam heading comes, it counts as under that heading. One with no question between it and the exam heading above doesn't.
- If a passage is under an exam heading, and a subheading comes between it and its first question, later subheadings don't end it either. Otherwise the first heading after its questions ends it.
- A heading such as `Part A: Read the passage and choose:`, with no text under it or only subheadings, means the passage above if that has no questions yet. If there's no such passage, its questions are held back.
- A heading that names its questions, as `questions 1-3 and 5` does, outranks these rules, and so do the editor's attachments. Any other layout needs her, at the Passages step.

**Passages in a row** travel as one, in order, if each has a heading and no question, key or exam heading comes between them. A name such as `Passage 2:` then stays above its text, though a passage that travels alone has none. If the last of them has no text, its questions are held back.

- A heading that names its questions gives them just its own passage, and that passage no others. If it stands directly above a name, as `Read and answer questions 1-3:` over `Passage 1:` does, or says "passages" or `النصين`, it's about the named passages that follow too.
- The editor's attachment gives a question just the passage that she clicks, until she takes it back. A paper prints that text apart from its row, so it may appear twice.
- Text with no heading joins no row, since it's often the worksheet's directions. So if a headed passage is just below it, the questions get only that one. `Text A:` and `القطعة الأولى:` aren't headings. The editor can remove the boundary between two such passages.

### Tasks

**What counts as one.** A task is a line above questions that begins with a command, once any heading's name is taken off. An instruction only to choose the correct answer, or to answer the questions, is no task. Nor is a passage's heading, or a question's own words. The editor marks any other line as a task, such as "Opposites" or "True or false?".

- A command is one of about a hundred words in site/src/reading/instructions.stet, such as choose, circle, round, find, mark, put, write, complete, `اختر`, `ضع`, `قرب`, `أكمل` and `أعرب`. One that may begin a title or a sentence, as in "Round 2" and "Mark is ten", also needs a final colon or a next word such as "the" or "each". "Read" needs another command after it.
- A numbered instruction with no options is a task if the question just above has its number, as `2- Choose the synonym of each word:` is after question 2. It needs a final colon or a word such as "synonym", and a numbered question under it. With any other number, one that stands over the next number is a question that's held back.
- A task may be wrapped, but a line of 25 words or more with no final colon is a passage. So is a full line with no colon at the top of a passage, if it runs on to the next line or has several sentences, and has no word such as "meaning" or "sentences".
- Directly under a passage, an instruction that ends in a colon is no part of its text. One with no colon stays in the text, unless it names its questions, asks for true or false, or has a blank line above it and a word such as "meaning" or "sentences". So does one with lines of its own under it, unless it's a task that has such a word, names its questions or asks for true or false. One between two passages stays in the first, and they travel as one text.

**Its lines.** Lines between a task and the next question that aren't a passage or its opening are part of that task, however many they are, and the preview calls them "Rest of task". They keep their line breaks. If they have a word or a number, they count as the passage that the task or its questions mention.

- Only a line that just gives marks, such as `(4 marks)` or `(٤ درجات)`, is left out. Any other is kept, even an example, until the editor leaves it out.
- A row such as `3 - 5 - 7`, a dialogue between `A:` and `B:`, a line such as `د. أحمد طبيب` and an example's answer are such lines too. Any other line that reads as a question, a key, a heading or an instruction is one, even a story's "Find him a doctor.", until the editor marks it as the rest of the task.
- Only the instruction itself can name questions or ask for true or false.

**How far it reaches.** A task has the questions that follow it, until the next instruction, section's heading or key, or a passage that comes after them. A left-out line that ends in a colon, such as `Synonyms:`, ends it too, and so does a question that's labeled like the exam's headings. Under a task, a question needs no words of its own.

- A question may have both a passage and a task. A task doesn't end a passage, and a passage between a task and the next question doesn't end the task unless its heading is another instruction, as "Read the passage:" is and `قال الشاعر:` isn't. A command at the top of that passage, such as the title "Choose Your Friends", is part of it unless it ends in a colon or has a word such as "meaning".
- A task that names its questions, as "For questions 1-2" and `في السؤالين ١ و٢` do, has just those, and drops their numbers. If the worksheet has none of them, it has those that follow. "Sentences 1-2" and a bare "(1-2)" name nothing, and are printed as they are.
- At the Passages step the editor can give a question any of its worksheet's tasks, or none.

**True or false.** If a task asks for true or false, in words or by a tick and a cross, a numbered statement with no options gets `True` and `False`, or `صح` and `خطأ` if it reads right to left. They keep that order.

- Its answer is one of those words, `صحيح`, `صواب`, `خاطئ`, `غلط`, T, F, a tick or a cross. That may be in the key, on an answer line or in brackets that end the statement. Such brackets, or empty ones, are left out of its words. A bare ✓ or ✗ at the end counts too, and so does a bare √ or × after the full stop.
- A letter such as "a" fits neither option. An answer that's written in another way, such as `(ص)` or `(yes)`, isn't seen, and stays in the words.
- A passage's heading is no task even if it asks for true or false, so its statements need a line of their own above them. Without one, those that end in brackets are held back, and the rest are read as the passage's text.

### Questions that are held back

A question that's held back stays out of the bank and the papers, and the page says why. These are all the reasons.

- Its answer is missing or conflicting, fits no option, or can't be told from another question's in the key.
- It has no words and no task, fewer than two options, or a blank or repeated one.
- Its options may be misread. Their letters skip or repeat, one has another's letter inside it, the next question is on their line, or a list in brackets is parted unevenly, as `(x - 1 ، x + 1)` and `(go -goes - went)` are. The two doubts under [Questions and options](#questions-and-options) count too. Choosing the answer frees it, unless the letters can't be trusted and an option refers to others.
- It or its task mentions "the passage" or the like, and it has no passage and no lines under its task. Or its passage has no text, or the passage or the task that the editor attached has been deleted.
- It has no words, and its number is that of a gap such as `(1) ......` in a text above it. A task doesn't make up for that.
- It has changed since the editor chose its answer.
- It's a true-or-false statement with a mark elsewhere in its words, as in `Ice is hot. (F) It is cold.`, or with both a mark and the two options. Choosing an answer doesn't free it, so the editor takes the mark out at the Text step.
- It points at another question, or a copy of it has another answer, as described next.

**Pointing at another.** A question points at another if its words or its task say "the previous question", "the question above" or `السؤال السابق`, or give another question's number, as "question 1", "question one" and `السؤال رقم ١` do. Its own label doesn't count, and nor does its own number if no other question has it. Choosing an answer doesn't free it, so the editor rewords it at the Text step, even after a false alarm. Other wording isn't seen, such as "the last question", "Q1" or "the same car", and nor is any in an option.

**Copies.** Questions are copies if they have the same words, passage, task and options, in any order. Line breaks, the digits' script and the forms of Arabic letters make no difference. Any other difference does, even a capital, a vowel mark or a full stop, so `Ice is` and `Ice is.` can be on one paper with different answers.

- If two copies that would be ready have different answers, both are held back as conflicting, in one worksheet or two, and whichever worksheets a paper draws on. Each shows where the others are and their answers, listing five and counting the rest.
- The editor's choice frees the one that she chose for. The other is freed when she chooses for it too, or when no copy differs any more. Copies that agree all stay, and may be printed on the same paper.
- Since worksheets bear on each other, reloading the page reads them all. That takes about four seconds for 4,000 questions.

### The editor's work

**Her choice** of answer overrules the tutor, and is shown beside what the tutor said. The question is held back until she chooses again if its words, its task or the chosen option change. Gaining or losing a task is a change. Her choice stands if the passage, the other options or the tutor's key change.

**Her ruling** stays with its question when a boundary moves or the text is edited, even if a corrected worksheet is pasted over the old one. Her boundaries stay too.

- A question is known by its words and options. If those were changed, or another question has the same ones, it's known by its number, and failing that by the place of its first word. A passage or a task is known by its text, or by being the only one that was reworded.
- A boundary between two changes of a paste is known by the words beside it, so it's lost if those were changed or occur twice.
- A question that's deleted loses its ruling, even if it's typed or pasted back, and the tutor's answer then applies again. So may one that gets new words and a new number in one edit, that has a new question typed in front of it on the same line, or whose boundary is removed and added at another word instead of being moved. Undo brings the ruling back.
- A paste, or typing that adds or removes a word at the start of a ruled question or an attached text, reads the worksheet twice more, and so takes about three times as long as other typing. Following a left-out question takes two more readings in the same way.

**A question that she leaves out** stays out whole, wherever it moves and whatever it gains. No option or answer line between it and the next question goes to another unless she marks it, and no line there joins a task. It keeps its ruling, for when she marks it as a question again.

- It's known as one with a ruling is, and also by its words alone or its first line, if nothing else has them. If it's deleted, no other goes out in its place.
- A new question that's pasted in its place is taken for a rewording, and stays out, if it has the same number and also one of its options or a word of three letters or more. Of two copies that are both renumbered, neither may stay out.

### The bank and the papers

**The bank** downloads as CSV or JSON. In the JSON, `answer_index` counts from 0, and `task` is null if there's none. The CSV begins with a byte order mark, so that Excel reads Arabic, and puts `'` before a cell such as `=`, `+` or `3/4`, so that a spreadsheet doesn't run it or make it a date. Each row names its worksheet, or says "Untitled worksheet".

**A set of papers** has up to 26 shuffles of the same questions, so that none is harder than another. They're drawn from the ticked worksheets. A paper that has every question also takes in those that are added later, and a shorter one keeps its length. Asking for more papers leaves the earlier ones as they were, and the settings are saved.

- A paper and its key share a four-digit code, which is worked out from the questions and not from any title. Changing the bank or the settings may change the papers, so check that the codes match before marking. One change in 10,000 leaves the code the same.
- A passage and its questions move as one, in the tutor's order, under a heading that has the paper's own numbers.
- Questions with the same task and no passage come together, shuffled among themselves. A task is printed above its questions, with the paper's numbers for them. Two tasks are the same only if their text is, with the lines under them, in one worksheet or two.

**Spread the answers evenly** is a box at the Papers screen, which is clear at first. When it's ticked, each paper's right answers are spread over the letters as evenly as they can be. Twenty questions with four options have each letter five times, and ten have each two or three times. Only the order of options changes, and clearing the box brings back the papers, keys and codes that there were before.

- A letter means a place, so `a`, `A`, `أ` and `1` are all the first. The paper's questions with the same number of options are counted together.
- A question that keeps its options' order keeps its letter. It's counted, and the others take the letters that are right least often. So if three of six questions have to stay at d, the rest get a, b and c, and a paper of only true or false is as lopsided as the tutor made it.
- Chance decides which question gets which letter, which letters get one more, and the order of the wrong options. So a short key may fall into a pattern by luck.

### Writing directions

A question's direction comes from its words alone, or from its options if it has none. It reads right to left if it has `؟`, is mostly Arabic, begins in Arabic and has no `?`, or has no letters and has Arabic digits. So `3 ...... 5` alone reads left to right, even with an Arabic number and option letters. Wherever a question or a task is drawn, each of its lines is judged in the same way, except that a question's line with no letters follows its question.

A browser mirrors a sign such as `<` in right-to-left text. So an option with no letter or digit is always drawn as its question's last line with a blank is, or else as the whole question is. So is that sign where an answer line or the tutor's key repeats it, unless questions of both directions share its number. Any other option, such as `< 5`, has its own direction.

The downloads and the Text step's box have the characters that the tutor typed, and the program that shows them decides which way they face.

## What to look for

These are known misreadings. In each, the question is ready and nothing marks it, so only the editor can catch it.

**Wrong answers**

- An answer that's an option's own words may be taken for a letter. `(C - Ca - Co - Cu)` over `Answer: C.` gives "Co".
- A question with no answer may take a later answer line, even in another section. `1. Ice is a) cold b) hot` gets "hot" from `Section B`, `Complete: Fire is ......` and `Answer: hot` under it.
- A key's number is cut at its comma. `Answers: 1- 1,500 - 2- 4` gives question 1 the option "1", if it has one.
- A star is always a tick. `a) N b) R* c) Z` is ready with "R", and the star is gone.
- A statement's own last brackets are its answer. Under `Put (✓) or (✗):`, `The symbol of fluorine is (F).` becomes "The symbol of fluorine is.", with False.
- Any row of numbers and letters is a key, even a student's `1-a` under `Ahmed's answers:`.

**Wrong options or words**

- Crosses on the wrong options are printed, and give the answer away. `a) hot ❌ b) cold ✅` becomes "hot ❌" and "cold".
- An option may lose a comma or a minus sign of its own. `a) Dear Ali,` over `b) Dear Ali.` loses its comma, and `(O-, A+, B-, AB+)` is cut at its dashes.
- A remark that isn't recognized may be printed in an option, as in `cold (صح)`, or in `warm good luck` from a last line of `good luck`.
- Questions for numbered gaps may be printed under other gaps' numbers. `1. ...... a) lives b) live` isn't held back, since its dots count as words, and a paper renumbers it but not the gap in `Mona (1) ...... in Aswan.`
- A table's empty cells and a program's indents are lost. The row `Ali`, an empty cell and `3` is printed as `Ali 3`, so the 3 moves to another column.

**Missing passages and questions**

- A passage is cut short at a list. With `a) reading` and `b) drawing` among its lines, the list is held back as a question, and the real questions get only the lines above it.
- A heading may give its passage or task to only the first question that it names. After `answer from question 1 to question 3:` or `question 1 and question 2:`, question 2 has none.
- A heading's numbers are trusted over the layout. A slip such as `questions 1-2` over questions 3 and 4 leaves those without the passage, and `answer the questions (3)` gives it to question 3 alone.
- A passage with no exam heading over it ends at its second subheading, so the questions under `Part B:` have none. Nor have those after a line such as `Answer: 1-a`, which is a key.
- A line that isn't found as a question is left out, as `2 Fire is a) hot b) cold` is for lack of a dot. There's no warning if it's the last, and the key doesn't have its number.

**After the editor's own changes**

- Her choice outlasts the reason for it. If she chose "Aswan", and a corrected sheet says "Giza" in the passage and the key, the answer is still "Aswan". A choice of "a and b" also stands when a paste reorders those options.
- A paste can drop her choice, if it changes both a question's number and its options' order, as from `1. Ice is a) hot b) cold` to `2. Ice is a) cold b) hot`.
- Leaving out a line such as `Page 1 of 2` in a passage cuts it, and the questions get only the top. Mark the top as "Opening of passage", and the rest as "Passage".
- A passage that she marked doesn't gain a first sentence that's later pasted in front of it. That sentence is left out.
- "Shuffle again" can't be undone, so print the keys along with their papers.

## Worksheets that earlier pages saved

A saved worksheet is read by today's rules, with the editor's boundaries and rulings still in force. Three changes to the reading could have altered what her work meant, so a worksheet from before them is brought up to date once, as the page opens. These are the steps, oldest first.

1. **It gains the text under its instructions.** Her choice stands where that gives its question a task, a passage or more lines of task. A question may be held back if she had attached it to a passage that's now another task's lines, or if its task had been read as part of the question above.
2. **Its passages gain their openings.** Her choices and attachments stand. A line that she left out stays out, even if it only went with its task, and a piece that she marked or joined is as she saw it. A passage whose boundary she set gains no lines.
3. **It gains the rules on letters and lists, short texts, `✓(c)`, `ء` and numbered tasks,** except where she had marked a boundary or attached a passage. Its left-out questions stay out whole, and take back whatever the question above had gained from them. Her choice stands if its question gains a passage or its first task.

These hold whenever such a worksheet is read.

- A choice that she made for a misread question is held back until she chooses again. That includes one under the wrong task, and one made while the question was just "Vitamin", had an answer line in its words or a task in its option, lacked a sum's first number, or had its last option's list for its options.
- A choice from before there were tasks stands when its question gains its first.
- An instruction that she had left out, or made a passage, stays so until she marks it as a task. A line under a task that she left out stays out.
- An attachment that she made while `النص الثاني:` was read as part of the passage above has both texts, until she attaches that passage to a question again.
- Settings for papers from before there was a box for spreading open with it clear.

## The code

    stet run --watch    # serves the page locally
    stet test           # runs the tests, some of which need Chromium
    stet prove          # proves the claims, and --list-claims lists them
    stet release        # writes the site to site/dist

What's saved of a worksheet is its text and the editor's work, and the rest is worked out from those. The code is in site/src.

- **text/** knows the two scripts, words and labels.
- **reading/** turns a worksheet into verdicts. find_boundaries.stet makes the first guess, with a part in boundaries/ for each subject. `Layout.new` in worksheet.stet then adds the openings, the texts under instructions and the editor's corrections. `Review.new` gives each question its task, which depends on her ruling, and its verdict, and has the claims that tie a worksheet to its verdicts. carried_rulings.stet, carried_corrections.stet and left_out.stet take her work through an edit of the text.
- **older/** has what's there only for earlier pages' worksheets. Begin at editions.stet, which gives it in order. A change to the reading has to keep the editor's saved work in force, and does that here.
- **bank/** has the questions, the papers, the spreading of answers and the bank's files.
- **ui/** has the state and the views. A screen, a file or a paper has to take its verdicts from `compare_copies` in reading/shelf.stet, since a `Review` reads its worksheet alone.

Tests are beside their subject, and generated ones are in files named generated_*.tests. What several of them share is in the helpers.tests and fixtures.tests files.

The page uses Stet's look, icons, tabs, menus, toasts, tooltips, shortcuts, uploads, data table, panes and undo, and the dragging helper of extra/sortable. These parts might have fitted, and were left out:

- **Sortable lists,** since a boundary moves among words and reorders nothing.
- **code_view,** since a worksheet is prose, and each line needs its own direction.
- **dialog,** since a deleted worksheet is brought back from a toast, with no question asked.
- **MultiSelect,** since plain checkboxes also show which worksheets a paper leaves out.
