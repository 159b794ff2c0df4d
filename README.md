# Worksheet to Question Bank

A web page that turns tutors' mixed Arabic and English worksheets into multiple-choice questions, and those into shuffled practice papers. It has no server, and worksheets stay in the browser. It's written in Stet, whose pages are experimental, and has only been tried in Chromium.

    stet run --watch    # serves it locally
    stet test           # runs the tests, some of which need Chromium
    stet prove          # proves the claims
    stet release        # writes the site to site/dist

## Using it

1. Paste a worksheet, open some .txt files, or try a sample.
2. Step through **Questions**, **Options**, **Passages** and **Key**. The Passages step has the tasks too. Each bar in the preview is a boundary. Drag one, or select it and press ← or →, which go the way they point in either language. Click a word to add a boundary, or a bar to change or remove it. The **Text** step mends typos, and Ctrl+Z undoes.
3. Settle a doubtful answer by clicking the right option, or copy a note that asks the tutor.
4. **Bank** has every worksheet's ready questions, and downloads them as CSV or JSON, whose `answer_index` counts from 0 and whose `task` is null if there's none.
5. **Papers** makes up to 26 shuffles, to print or download as text, and can spread their right answers evenly over the letters. A paper and its key share a code. Changing the bank or that setting changes the papers, so check that the codes match before marking.

It reads numbers such as `3.`, `Q3`, `٣-` and `س٣:`, and options lettered `a b c`, `أ ب ج` or `أ ب ت`, numbered, or listed in one pair of brackets. A key can be a list, a row or a table, and can give a letter in either script or the option's words. A tick or an answer line counts too. `ء` after `ج` is the fourth letter, and a paper prints it as `د`. An answer line with no letter or digit is a space for the student, unless it's a tick, a cross or an option's own sign, as in `Answer: >`. A row of dots or dashes is always a space.

The script of a key's digits makes no difference, unless two of a question's options differ in nothing else. A number that may mean one option's place or another's value is conflicting. So is a letter with a sign of its own, such as `A+`, unless that's the very option that has the letter. Arabic is read in the same way whether it has the usual letters, a PDF's shapes of them or the Persian ی and ک, and the bank keeps the tutor's characters.

### Letters in a question's words

If what seem to be lettered options have a blank among them, and a list in brackets then ends the last or stands alone under it, that list is the options only if one of these is true:

- A blank stands between the last letter and the list, as in `Vitamin (A) and vitamin (B) are found in ...... (milk - salt - water)`.
- The list has a line to itself.
- The letters all end in colons, as a dialogue's `A:` and `B:` do.

All that comes before it is then the question's words. A blank is a row of dots, dashes or strokes, a box or empty brackets. Dots inside that list don't count.

Otherwise the letters are the options, and each keeps its brackets and dots, as `ب) (٣ ، ٥ ، ٧ ، ...)` and `b) (b - c - d - ...)` do. With three or more, the question is judged like any other. With two, it's held back as "Options may be misread" until the editor chooses the answer or mends the boundaries. Marking both letters as options herself counts as mending them.

- That's the limit: **real options that meet one of the three are taken for words,** as sequences lettered `أ:` and `ب:` are, or a last option such as `c) either ... or (x - y)`. Nothing marks that.
- That's the limit: **letters in a question's words that meet none are taken for its options.** Nothing marks that either if there are three or more, or if there's no blank between the first and the list.
- That's the limit: **the rule is only about letters.** A list always outranks numbered options, so sequences that are numbered `(1)` and `(2)` are torn apart, unmarked, until the editor mends them.

A numbered question is held back if an unnumbered one follows its options directly with another kind of letters, since those options may be statements that the second asks about. Letters differ by their script, their capitals or their punctuation, as `a)` does from `A.` and from `a.`. The editor removes the boundaries between the two, or chooses the answer.

- That's the limit: **statements that are lettered just as the options under them aren't noticed,** and the unnumbered question isn't held back if it has a tick or an answer line of its own.

### Answer lines and keys

An answer line may be under its question, after its last option, or in brackets before its first. It's written as `Answer: Cairo`, `Answer - Cairo` or `الإجابة/ القاهرة`. One that gives just a letter may also be `Answer (b)`, `Ans. b`, `The correct answer is b` or `Key: b`, or have that letter under `Answer:`.

- That's the limit: **an answer that's worded in another way isn't seen,** so it can't conflict with the key. Nor is one on a second row of a table's letters, or the part of an entry that runs on to the next line.
- `Answer: 2a` is the answer of the question above it. `Answer: 2-a` is the key's entry for question 2, unless it repeats an option just above it.
- After a space or a tab, a dash that's joined to a digit may be a minus or a separator, as in `The answer is -4` and the key's `1 -4`. If the two readings give different options, the question is conflicting. If only one fits an option, that's the answer.
- That's the limit: **a dash that follows a colon or another separator is always a minus,** as in `Answer: -4` and `1- -4`, and one that's spaced on both sides or on neither, as in `Answer - 4` and `1-4`, never is. Nor is a negative option found that has its sign last, or a space after it.
- Where numbers start again, the key's sections are paired with the worksheet's in order. They aren't if their numbers, scripts or names differ, or if only some of them are above their questions.
- Where the questions' numbers go back to 1, a question takes entries only from the key's section that's paired with its own. If none is, and the key has its number, it's held back, even if no other question has that number. Any other number that's doubled holds back only its two questions.
- That's the limit: **a doubled 1, as in 1, 1, 3, counts as going back to 1,** so a key of 1, 2, 3 answers none of the three.
- A question is held back too if the key has its number only under the name of another of the worksheet's sections.
- That's the limit: **otherwise numbers that never go back to 1 count as one series.** So if a section's question 1 wasn't found, and the key has no such names, a number that only one question has gets every entry with it.

### Numbers and signs

A question may have only numbers and signs, as `2 ...... 3` over `a) < b) > c) =` does. It's found and judged like any other, numbered or not, however its options share their lines, and in a bracketed list such as `(+ ، - ، × ، ÷)`. An answer such as `a) >` is conflicting if that sign is another option.

- A key's table is a row of numbers over a row of letters. A line with a mathematical sign, a tick, a cross or another symbol after an option's letter is never one of its rows.
- That's the limit: **a table may have only spaces, bars, dashes, slashes, stars, brackets or punctuation among its letters.** Options that are only those, as in `a) - b) /`, are read as a table too, unless they all differ and the line above has a blank or a sign.
- Directly after a key, a sum with no blank or question mark may be read as more of that key, if its options are on the same line and look like entries, as in `2. 5 + 3 = a) 9 - 1 b) 7`.

A question that begins with a number, a `-`, `/` or `:` with a space on each side, and then a digit, as `5 - 3 = ......` does, keeps that number in its words and has none of its own. A longer dash counts too.

- That's the limit: **in a run of two or more questions that are numbered one by one with the same sign, the numbers are labels if the run starts at 1, or if one question's words begin with a letter.** So `1 - 1 = ......` over `2 - 1 = ......` are questions 1 and 2, and `11 - 3 + 4` over `12 - 9 - 4` are sums. The editor settles either by typing a number such as `11.` in front. `5- 3` and `5 - x` are always question 5.

Wherever a question is drawn, each line of its words has its own direction. One with no letters has its question's, in the preview too.

A browser mirrors a sign such as `<` in right-to-left text. So an option with no letter or digit is drawn as its question's line with the blank is, or the last such line, or else as the whole question is: in the preview, at each step, in the bank, and on the papers and keys. So is that sign where an answer line or the tutor's key repeats it, unless questions of both directions share its number.

- That's the limit: **any other option, such as `< 5`, has its own direction, and a question's direction comes from its words alone, or from its options if it has none.** It reads right to left if it has `؟`, is mostly Arabic, begins in Arabic and has no `?`, or has no letters and has Arabic digits. So `3 ...... 5` alone reads left to right, even with an Arabic number and option letters. A line that has letters is judged in the same way.
- The bank's files and the text downloads have the characters that the tutor typed, and the program that opens them decides which way they face. So does the browser in the Text step's box. The CSV puts `'` before a cell such as `=` or `+`, so that a spreadsheet doesn't run it.

### Ticks

Any of ✓ ✔ ✅ ☑ √ in round or square brackets, with or without spaces inside, is a tick at either end of an option. So is a bare ✓ ✔ ✅ ☑ or `*`, and a last remark such as `(correct answer)` or `(الإجابة الصحيحة)`. A tick is one of the tutor's answers, and is left out of the bank and the papers.

- Whatever is a tick at an option's end is also one just before its final full stop, as in `Giza (✓).` The full stop stays.
- A bare √ is a tick only when it comes last in its option, after a space. Any other √ is a square root, and stays.
- A mark that's the whole option, as in true or false, is just that option's text. One in the middle of an option is text too.
- Where a question has just two options, one being True, صح, صحيح, صحيحة or صواب with a tick, and the other False, خطأ, خاطئ, خاطئة or غلط with a cross, both marks are only text. They stay as written and give no answer, and a key may give just the word. A cross is × ✗ ✘ ❌ x or X. Either mark may be bare or in brackets, at either end or before the letter, and capitals don't matter. That's the limit: **with other words, a third option or no such cross, a tick is an answer.** So is one more tick besides those two marks. A list with brackets inside its brackets, as in `(صح (√) - خطأ (×))`, is held back until the editor marks its options.
- A tick that begins a line is on the option that follows. One that stands apart between two options on a line is on the first, however wide the gaps. A bare tick or a star that's joined to the next letter or its bracket, as in `*c) Cairo` and `✓(c) Cairo`, is on that option.

### Sections

`Question One:` to `Question Ten:`, and `السؤال الأول:` to `السؤال العاشر:`, each begin a section, as `Section B` and `ثانيًا:` do. If one goes on to ask for a passage to be read, it's that passage's heading as well.

- `Question 2:` or `س٢:` is such a heading too, if it gives an instruction or heads a passage, and has numbered questions in place of its own options. The instruction may be on the next line. A key may name any exam's sections that way, as in `س٢: ١- ب`, one to a line. `س٢: ب` is still the entry for question 2.
- One that's followed directly by its own options is a question with that number. So is one that's only the first line of a single question, unless it's an instruction such as "Choose the correct answer".
- One that has a question mark, and neither options nor numbered questions under it, is a question that's held back.
- Once such a heading has begun a section, the next one ends that section even if it's a question. One that stands over a single question also ends a passage whose questions are numbered another way.
- A line such as `ثانيًا: الصناعة` directly under a passage's text is read as part of the passage. An exam's heading never is.
- Nor is a subheading that goes on to give an instruction, such as `Part A: Choose the correct answer`, or a bare `Part A` with the instruction on the next line. An instruction is known by a verb such as "complete" or "اختر" together with a word such as "sentences" or "التكملة", or by a command and a final colon, so other wording needs the editor to mark the boundary.
- Nor is a line with only a section's name, such as `Part A` or `أولًا:`, if the next line begins a question. It's a subheading.

### How far a passage reaches

An exam heading is one such as `Question Two:`, and a subheading is any other section's heading. A passage has the questions that follow it, and never reaches past a key, or past the next passage unless the two are in a row. A heading such as `Answer:` with nothing under it is no key.

- A heading between a passage and its first question doesn't end the passage, except that one that's under an exam heading ends at the next exam heading.
- If a passage comes after some of its section's questions, and has none of its own when the next exam heading comes, it counts as under that heading. One with no question between it and the exam heading above doesn't.
- If a passage is under an exam heading, and a subheading comes between it and its first question, later subheadings don't end it either.
- Otherwise the first heading after its questions ends it.
- A heading such as `Part A: Read the passage and choose:`, with no text under it or only subheadings, means the passage above if that has no questions yet. If there's no such passage, its questions are held back.

A passage keeps a verse that it quotes after `قال الشاعر:`, and a line such as `Solution: a dam was built.` Text with no heading is only a passage if it has 25 words or more, or is under an instruction to read. A question that has no words, and whose number is that of a gap such as `(1) ......` in a text above it, is held back even under a task.

The text under `Read and choose:`, `اقرأ ثم اختر:` or another instruction that's no task and asks to read is the questions' passage, however short, and that instruction counts as its heading. With no text under it, or only marks, its questions need none. That's the limit: **short lines under an instruction that's no task and doesn't ask to read, such as "Choose the correct answer", are left out,** unless they open a passage. So are those under one that asks for only the questions to be read.

A line that begins with "Read" or `اقرأ`, ends in a colon and is no task or question keeps its text in the same way, as `Read the letter:` does. It may have a section's name in front. Under a task, a passage's heading or another such line it's only one more line of that text. `Questions 1 and 2 refer to the following:` heads a passage too.

- A line that asks for only the questions or the instructions to be read keeps no text, even `Read the following instructions:`. That's the limit: **it's known by a short list of words,** so `Read the instructions on the box:` keeps its text.
- That's the limit: **other wording keeps no short text,** such as `Study the table:`, `Question 3 refers to the following:` or `Read the letter.` with no colon.
- Between a passage's heading and its questions, a line such as `The Key` or `Solutions:` is text unless a key's entries follow. That's the limit: **it needs text directly under it, and a short numbered line there counts as an entry.**

A passage's heading that names its questions, as `questions 1-3 and 5` does, outranks these rules, and so do the editor's attachments. That's the limit, and **other layouts need the editor,** at the Passages step.

### A passage's opening

A passage with no heading of its own begins just under the nearest instruction or section's heading above it, if no question, key or other passage comes between them. The lines in between, such as `Dear Ali,` or a story's title, are its *opening*, with or without blank lines among them. They're no part of a task. Lines above a passage's own heading, such as `Passage 1:` or `قال الشاعر:`, are no opening.

- That's the limit: **only a line that just gives marks is left out of an opening. Any other goes with the passage, even an example or a direction,** until the editor moves the boundary. Lines that she moves it past join the piece above.
- The preview calls the lines above such marks "Opening of passage". The editor can mark any lines that way, and they go at the top of the next passage, unless a question or a key comes first.
- That's the limit: **short lines above a passage with no instruction or section's heading over them are left out,** since they may be the worksheet's title or a space for a name. A line that the editor marks as a task gives no opening either, so she moves the passage's boundary too.
- A line such as `Unit 3` or `Grammar` is the worksheet's title, and no such heading, if a space for a name is under it, or if it's above the first question and has a word such as "quiz" or "revision". It isn't if another heading or an instruction stands over it.
- `Read the letter:` or `Read the letter.` counts as the instruction if there's no other. A task with no colon keeps a next line that reads as its own end, as one that begins with a small letter does.
- That's the limit: **a short line that reads as a heading, an instruction or a question is one,** even the title "Exercise and Health", so the opening begins under it.
- A worksheet that was saved while passages began at their first long line is brought up to date once, as the page opens. Her choices and attachments stand. A line that she left out stays out, even if it only went with its task, and a piece that she marked or joined is as she saw it. A passage whose boundary she set gains no lines.
- That's the limit: **if typing takes the instruction away, a question to which she attached the passage is held back** until she mends it or attaches the passage again.

### Passages in a row

Passages that each have a heading, with no question, key or exam heading between them, travel as one, in order. A name such as `Passage 2:` then stays above its text, though a passage that travels alone has none. `النص الأول:` and `النص الثاني:` are headings like `Passage 1:`.

- A heading that names its questions gives them just its own passage, and that passage no others. If it stands directly above a name, as `Read and answer questions 1-3:` over `Passage 1:` does, or says "passages" or `النصين`, it's about the named passages that follow too.
- The editor's attachment gives a question just the passage that she clicks, until she takes it back. A paper prints that text apart from its row, so it may appear twice. An attachment that she made when `النص الثاني:` was still read as part of a passage has both texts, until she attaches that passage to a question again.
- If the last passage of a row has no text, its questions are held back.
- That's the limit: **text with no heading joins no row,** since it's often the worksheet's directions. So if a headed passage is just below it, the questions get only that one. `Text A:` and `القطعة الأولى:` aren't headings. The editor can remove the boundary between two such passages.

### Tasks

A *task* is an instruction that a tutor wrote once over several questions, such as "Choose the opposite of each word:". It's a line above questions that begins with a command, without any heading's name in front. An instruction only to choose the correct answer, or to answer the questions, is no task. Nor is a passage's heading, or a question's own words.

- That's the limit: **a command is one of a list of about a hundred,** in reading/instructions.stet, such as choose, circle, round, find, mark, put, write, complete, `اختر`, `ضع`, `قرب`, `أكمل` and `أعرب`. One that may begin a title or a sentence, as in "Round 2" and "Mark is ten", also needs a final colon or a next word such as "the" or "each". "Read" needs another command after it. The editor marks any other line as a task, such as "Opposites" or "True or false?".
- A numbered instruction with no options is a task if the question just above has its number, as `2- Choose the synonym of each word:` is after question 2. That's the limit: **it needs a final colon or a word such as "synonym", and a numbered question under it.** With any other number, one that stands over the next number is a question that's held back.
- A task may be wrapped. A line of 25 words or more with no final colon is still a passage. So is a full line with no colon at the top of a passage, if it runs on to the next line or has several sentences, and has no word such as "meaning" or "sentences".
- Lines between a task and the next question that aren't a passage or its opening are part of that task, however many they are, and the preview calls them "Rest of task". They keep their line breaks, and each is drawn in its own direction. If they have a word or a number, they count as the passage that the task or its questions mention.
- That's the limit: **only a line that just gives marks, such as `(4 marks)` or `(٤ درجات)`, is left out. Any other is kept, even an example,** until the editor leaves it out.
- A row such as `3 - 5 - 7`, a dialogue between `A:` and `B:`, a line such as `د. أحمد طبيب` and an example's answer are such lines too. That's the limit: **any other line that reads as a question, a key, a heading or an instruction is one,** even a story's "Find him a doctor." The editor can mark it as the rest of the task. Only the instruction names questions or asks for true or false.
- A passage between a task and the next question doesn't end the task, unless its heading is another instruction, as "Read the passage:" is and `قال الشاعر:` isn't. The questions have both. A command at the top of that passage, such as the title "Choose Your Friends", is part of it unless it ends in a colon or has a word such as "meaning".
- A task has the questions that follow it, until the next instruction, section heading or key, or a passage that comes after them. A left-out line that ends in a colon, such as `Synonyms:`, ends it too. So does a question that's labeled like the exam's headings.
- One that names its questions, as "For questions 1-2" and `في السؤالين ١ و٢` do, has just those, and drops their numbers. If the worksheet has none of them, it has those that follow. That's the limit: **"sentences 1-2" and a bare "(1-2)" name nothing,** and are printed as they are. A task that points at a question, as "Use your answer to question 1" does, holds its own back.
- A question may have both a passage and a task. An instruction that ends in a colon, directly under a passage, is no part of its text. One with no colon stays in the text, unless it names its questions, asks for true or false, or has a blank line above it and a word such as "meaning" or "sentences". So does one with lines of its own under it, unless it's a task that has such a word, names its questions or asks for true or false. That's the limit: **one between two passages stays in the first, and they travel as one text.** Being a task doesn't make a line end a passage.
- Under a task, a question needs no words of its own. If a task mentions "the passage", its questions need one, or lines under the task.
- At the Passages step the editor can give a question any of its worksheet's tasks, or none. If that task is deleted, the question is held back.
- If a question's task changes after she chose its answer, it's held back until she chooses again. Gaining or losing one is a change. But a choice from before there were tasks stands when its question gains its first.
- An instruction that she had left out, or made a passage, stays so until she marks it as a task. A line under a task that she left out stays out.
- A worksheet that was saved while the text under an instruction was left out is brought up to date once, as the page opens. Her choice stands where that gives its question a task, a passage or more lines of task. That's the limit: **a question may be held back if she had attached it to a passage that's now another task's lines, or if its task had been read as part of the question above.**
- On a paper, questions with the same task and no passage come together, shuffled among themselves. Under a passage the tutor's order holds. Either way the task is above them, with the paper's numbers for them. Tasks are the same only if their text is, with the lines under them, in one worksheet or two.

### True or false

If a task asks for true or false, in words or by a tick and a cross, a numbered statement with no options gets `True` and `False`, or `صح` and `خطأ` if it reads right to left. They keep that order. Its answer is one of those words, T, F, a tick or a cross, in the key or in brackets that end it. Such brackets, or empty ones, are left out of its words.

- An answer line counts too, and so does a bare ✓ or ✗ at the end, or a bare √ or × after the full stop. So do `صحيح`, `صواب`, `خاطئ` and `غلط`. A letter such as "a" fits neither option.
- A statement is held back if a mark is anywhere else in its words, as in `Ice is hot. (F) It is cold.`, or if the tutor wrote both a mark and the two options. Choosing an answer doesn't free it, so the editor takes the mark out at the Text step.
- That's the limit: **an answer that's written in another way, such as `(ص)` or `(yes)`, isn't seen,** and stays in the words. And a passage's heading is no task even if it asks for true or false, so its statements need a line of their own above them. Without one, those that end in brackets are held back, and the rest are read as the passage's text.

### Options that refer to others

Options such as "All of the above", "None of the mentioned", "Otherwise", "أ و ب", "كل المذكور" and "خلاف ذلك" keep their question's order. A recognized phrase with ما or مما counts whether or not a space follows that word. No list can be complete, so **other wording needs the editor's lock,** which is "Keep this order" at the Options step.

### Questions that point at another

A question is held back if its words say "the previous question", "the question above" or `السؤال السابق`, or give another question's number, as "question 1", "question one" and `السؤال رقم ١` do. Its own label doesn't count, and nor does its own number if no other question has it. Choosing an answer doesn't free it, so the editor rewords it at the Text step, even after a false alarm.

That's the limit: **other wording isn't seen,** such as "the last question", "Q1" or "the same car", and nor is any in an option.

### Copies of a question

Questions are the same if they have the same words, passage, task and options, in any order. If two that would be ready have different answers, both are held back as conflicting, in one worksheet or two, and whichever worksheets a paper draws on. Each shows where the other is, and its answer. With more than five such copies, it lists five and counts the rest.

- The editor's choice frees the one that she chose for. The other is freed when she chooses for it too, or no copy differs any more. Copies that agree all stay.
- Line breaks, the digits' script and the forms of Arabic letters make no difference. That's the limit: **any other difference, even a capital, a vowel mark or a full stop, makes another question.**
- A worksheet's verdicts depend on the others, so reloading the page on one reads them all, as the first screen does. That takes about four seconds for 4,000 questions.

### Editing the text

The editor's *ruling* on a question is her choice of answer, her lock on its options, and the passage and the task that she attached. It stays with its question when a boundary moves or the text is edited, even if a corrected worksheet is pasted over the old one.

- A question is known by its words and options. If those were changed, or another question has the same ones, it's known by its number, and failing that by the place of its first word. A passage or a task is known by its text, or by being the only one that was reworded.
- A question whose attached passage or task is deleted is held back.
- Her boundaries stay too. One that's between two changes of a paste is known by the words beside it, so **it's lost if those were changed, or if they occur twice.**
- That's the limit: **a question that's deleted loses its ruling,** even if it's typed or pasted back, and the tutor's answer then applies again. So may one that gets new words and a new number in one edit, that has a new question typed in front of it and left on the same line, or whose boundary is removed and added at another word in place of being moved. Undo brings the ruling back.
- A paste, or typing that adds or removes a word at the start of a ruled question or an attached passage or task, reads the worksheet twice more. So it takes about three times as long as other typing. Following a left-out question takes two more readings in the same way.

A question that the editor leaves out stays out whole, wherever it moves and whatever it gains. No option or answer line between it and the next question goes to another unless she marks it, and no line there joins a task. It keeps its ruling, for when she marks it as a question again.

- It's known as one with a ruling is, and also by its words alone or its first line, if nothing else has them. If it's deleted, no other goes out in its place.
- That's the limit: **a new question that's pasted in its place, with its number and one of its options or a word of three letters or more, is taken for a rewording,** and stays out. One that has none of those is another question. And of two copies that are both renumbered, neither may stay out.

### Worksheets that were saved earlier

One that was saved before left-out questions were followed is brought up to date once, as the page opens. Its left-out questions stay out whole, and give back whatever the question above had gained from them. It gains the rules on letters in a question's words, short texts, `✓(c)`, `ء` and numbered tasks, except where the editor had marked a boundary or attached a passage. Those pieces stay as she saw them.

- Her choice stands if its question gains a passage or its first task. That's the limit: **it's held back until she chooses again if she made it for a misread question, such as "Vitamin", or under the wrong task.**

One that was saved while a last option's list was taken for the options is just read by today's rule, and her boundaries stay. A choice that she made for such a question is held back until she chooses again.

### Spreading the answers

With **Spread the answers evenly** ticked at the Papers screen, each paper's right answers are spread over the letters as evenly as they can be, on the screen, in print and in the downloads. Twenty questions with four options have each letter five times, and ten have each two or three times. The box is clear at first, and is saved with the other settings for papers. Clearing it brings back the papers, keys and codes that there were before.

- A letter means a place, so `a`, `A`, `أ` and `1` are all the first. Questions with the same number of options are counted together, over the whole paper, and only those that are on it.
- That's the limit: **a question that keeps its options' order keeps its letter,** as true or false, "All of the above" and one that the editor locked do. It's counted, and the others take the letters that are right least often. So if three of six questions have to stay at d, the rest get a, b and c, and a paper of only true or false is as lopsided as the tutor made it.
- The rest is chance: which question gets which letter, which letters get one more, and the order of the wrong options. So a short key may fall into a pattern, but only by luck.
- The box changes neither a paper's questions nor their order, nor the bank and its files. Asking for more papers leaves the earlier ones as they were.
- A paper that changes gets its own code. That's the limit: **a code is four digits that are worked out from the paper,** so one change in 10,000 leaves it the same, as with "Shuffle again".

## The rules, and how they're checked

**The proofs begin after a worksheet has been read.** Reading it is guesswork, and is only tested. That includes finding where each question, option, passage, task, section and key begins and ends, what's left out, and which option an answer means. So a misread question can be ready with the wrong answer, or without some or all of its passage, which is why the editor steps through it. REVIEWS.md has cases.

Whatever the page draws, prints, downloads or saves is only tested too, and no proof rules out a crash. The last column below has what else is only tested.

### Papers

| Rule | Proved | Only tested |
|-|-|-|
| Shuffling never changes which answer is correct | A shuffled question has the same options and the same answer as in the bank. The key gives that option's letter and no other's, under the question's number on the paper | |
| Options that refer to others keep their order | A question keeps its order if such an option was recognized in it, or the editor locked it | Recognizing them, from lists of words and patterns |
| A paper has the questions that were asked for | It has as many as were asked for, or the whole bank, and none more often than the bank has it. All the papers of a set have the same ones | That any question may be picked for a shorter paper, and gathering the worksheets' ready questions into the bank |
| "Spread the answers evenly" does so as far as it can | Among a paper's questions with the same number of options, an answer that's free to move has a letter that's right at most once more than any other. So a student who ticks one letter throughout gets no more than its share of them, rounded up, unless all of that letter's answers are in questions that keep their order. The other rules on papers hold with the box ticked or clear | That no other choice of letters is more even, on papers of up to 24 questions, that the rest is fair chance, and that a changed paper has another code |
| That box changes only the order of options | Ticked or clear, a paper has the same questions in the same order, under the same passages and tasks. It doesn't depend on how many papers were asked for | That with it clear the papers, keys and codes are those from before there was a box, that older settings open with it clear, and that the bank's files don't change |

### Which questions are ready

| Rule | Proved | Only tested |
|-|-|-|
| A missing or conflicting answer is held back | A question is ready only if the editor chose its answer, or if the tutor's ticks, answer lines and entries in the key were all read as one option, and there's at least one of them. Every entry with its number counts, except as the next row says | Which options an answer may mean, such as both 4 and -4 |
| No question is ready on the strength of another section's key | If the numbers go back to 1, or two questions share one, a question takes entries only from the matching section of the key, first with first and so on. The key has to have as many sections as the worksheet. If its entry can't be told that way, only the editor's choice makes it ready | Comparing the sections' numbers, scripts and names, and that those which line up are ready |
| Two lettered options whose list may be the real ones are held back | A question in which that was recognized is ready only if the editor chose its answer | Recognizing it, that mending its boundaries ends the doubt, and that options keep their dots and lists |
| A question that points at another is held back | One in which such words were recognized is never ready, even if the editor chose its answer | Recognizing them |
| A true-or-false statement needs one answer, and doesn't show it | Each mark that's cut from its words counts as one of the tutor's answers. It's never ready if a mark was recognized in the words that are left. True and false keep their order | Telling that a task asks for true or false, and recognizing the marks |
| The bank never has two answers to one question, unless the editor chose both | If two copies that would be ready have different answers, each is held back unless she chose its answer. Comparing them holds back nothing else. Questions with the very same words, passage, task and options, in any order, count as copies | Which other questions count as copies, and that every screen, file and paper uses the compared worksheets |
| A sound question isn't held back | A question is held back only by a rule above, for a reason that's listed under "The tests, and other rules", because its passage or task is missing, or because it has changed since the editor chose its answer | Noticing that options are cut wrongly, and that a question mentions a passage |
| A question of numbers and signs is never lost, and gives no other an answer | Nothing | All of it |
| A question's lines and signs read the same way in the preview, the bank and the papers | Nothing | All of it |

### Passages and tasks

| Rule | Proved | Only tested |
|-|-|-|
| Passages travel with their questions | A ready question has the passage that the editor attached, none if she said so, and otherwise the passage or row of passages that was found for it. It has that in its record for the bank's files. A paper has it once, over its questions in the tutor's order | Which questions a passage reaches, which passages are in a row, their names and order there, and which texts an older page's attachment means |
| A passage keeps its opening | Each "Opening of passage" since the last question, key or other passage is in its text, unless it has no text of its own. Nothing is proved of where a passage ends, so it may not be whole | Which lines are the opening, their order, and that none is in the task too |
| No subheading parts a passage from its first question | If only subheadings, tasks, blank keys and left-out lines come between them, that question is never ready without the passage. This leaves out exam headings, headings that name their questions, and the editor's attachments | The questions after the first |
| A question is never without its task, or under another's | A ready question has the task that the editor gave it, none if she said so, and otherwise the one that was found for it. It has that on the paper and in its record for the bank's files. A task that names no questions is found for just those under it, until something ends it. One that names a question outranks it. On a paper, questions with the same task and no passage come together | What ends a task, taking off its name and numbers, and finding the questions that it names |
| The text under an instruction reaches the paper, and doesn't lose its task | A task has its instruction, and each "Rest of task" up to its first question or whatever ends it. If only those and a passage come between them, the task is still found for that question. This leaves out a passage whose heading is an instruction, a task that names its questions, and a question with an exam's heading | The order and line breaks of those lines, tasks with a line of marks under them, and all text under an instruction that's no task, such as "Read and choose:" |

### The editor's work

Her *ruling* on a question is her choice of answer, her lock on its options, and the passage and the task that she attached.

| Rule | Proved | Only tested |
|-|-|-|
| Her boundaries outrank the guesses | Each boundary that she set is there, with the kind that she gave it, and each that she removed is gone. Every word is in exactly one piece, though that piece may be "Left out" | Carrying her boundaries through an edit of the text |
| A question that's left out gives nothing to another | Whatever the text is, no option, answer line or rest of a question between a left-out question's first word and the next question goes to another, unless she marked that piece herself | That the same question is left out after an edit of the text, and no other, that none of its lines joins a task, and telling which questions an older page had left out |
| A choice is for one question under one task | A new choice counts only while the question has the words and the task that it had then, and the option that she chose. It still counts if the passage, the other options or the tutor's key change | That an older choice takes on its question's first task, or the task and lines that an older page lost |
| A ruling stays on its question when a boundary moves | Each question keeps its ruling, and an attachment follows its passage or task. Adding or removing a boundary changes no saved ruling, though a question that then begins at another word may lose its own | That the other boundaries stay as they were |
| A ruling stays on its question when the text is edited | After a keystroke away from the start of a ruled question or an attached passage or task, each ruling is on the word that it was on. After any other edit, a question keeps its ruling if it alone has the same words and the same options in the same order, or else if its number singles it out, counting those that are left out. An attachment follows a passage or task that's known by its text | Which edits count as keystrokes, questions that are known only by their place or their options, and holding one back when its passage or task is deleted |
| A saved ruling outlasts a newer version of the page | No question takes another's ruling. One that's found keeps its lock and its task. Its choice counts only for the words and the option that she saw, apart from ticks, commas between options, marks on true or false, and a heading or lines above the question. Giving an older worksheet's passages their openings changes none of her boundaries | That an older ruling is found at all, and that her choices, attachments and left-out lines stand when a worksheet is brought up to date. Giving an older one the text under its instructions, or any later rule, may rewrite her boundaries, and that's only tested too |

### The tests, and other rules

The tests import generated worksheets and exams whose answers and passages are known, with and without subheadings and with passages above their sections, import questions of numbers and signs among keys and tables, try each tick in each layout of options and with gaps of each width, label true and false with ticks and crosses, retype keys in each script's digits, give an answer several times over and in each wording, put slips in options' letters and separators, retype the samples in other forms of the Arabic letters, leave gaps in sections and their keys, number sums in and out of runs, stack passages under each heading, point at questions in each wording, tick and choose copies in two worksheets, mix tasks and statements under each kind of heading, put lines and passages of each look under tasks and instructions to read, open passages with lines of each look under each instruction and heading, paste over corrected boundaries, add, delete, swap and renumber questions that the editor has ruled on or left out, give negative answers in each wording, put letters in questions' words, end options in dots and lists, draw lines of each script under each other, and import the page's own papers again with their keys.

These hold too:

- **The editor may overrule the tutor's key.** Her choice is shown beside what the tutor said. If the question or the chosen option is reworded later, it's held back until she chooses again. So is one that she chose while an answer line was still read as part of those words, or a task as part of that option, or while a sum was read without its first number.
- **She can lock any question's options, but can't unlock those that seem to refer to others.** So a false alarm, such as the preposition "above", leaves one question's options unshuffled.
- **The papers of a set have the same questions,** so that none is harder than another.

A question is also held back if:

- it has no words and no task, or fewer than two options, or a blank or repeated one
- its option letters skip or repeat, or its options seem to be cut wrongly: one has another's letter inside it, the next question is on its line, an unnumbered one follows with another kind of letters, or a list in brackets is parted unevenly, as `(x - 1 ، x + 1)` and `(go -goes - went)` are
- it has just two lettered options, and the list that ends them may be its real ones
- the key has its number, but no section that's paired with its own, and either it shares that number or the numbers go back to 1
- the key has its number only under another section's name
- its words or its task point at another question
- it's only the options for a numbered gap
- it's true or false, and its words show its answer
- a copy of it has another answer
- it or its task mentions "the passage" or the like, and it has none, and no lines under its task.

Papers replace a passage's heading with one that has their own numbers. They move a passage and its questions as one, in the tutor's order.

## The code

In site/src, text/ knows the two scripts, reading/ turns a worksheet into verdicts, bank/ has the questions, papers, spreading of answers and exports, and ui/ has the state and the views. What's saved of a worksheet is its text and the editor's corrections, and the rest is worked out from those. So a change to the reading has to keep old corrections in force, as reading/saved_rulings.stet and `Layout.new` do. reading/older_sheets.stet, reading/older_openings.stet and then reading/older_guesses.stet rewrite them once instead, where an old correction couldn't be told from a new one. Each compares the new reading with the old, which a flag such as `guesses_as_before` keeps. reading/texts_under.stet decides what becomes of the lines under an instruction, once reading/openings.stet has given a passage its own. A question's task depends on her ruling, so `Layout.drafts` has none, and `Review.new` adds it, with any true and false. reading/carried_rulings.stet and reading/carried_corrections.stet take her rulings and boundaries through an edit of the text, and reading/left_out.stet her left-out questions. The claims that tie a worksheet to its verdicts are on `Review.new`, which reads it alone. A screen, a file or a paper has to take its verdicts from `compare_copies` in reading/shelf.stet, which compares the worksheets. `stet prove --list-claims` lists them all.

It uses Stet's look, icons, tabs, menus, toasts, tooltips, shortcuts, uploads, data table, panes and undo, and the dragging helper of extra/sortable. These might have fitted, and were left out:

- **Sortable lists,** since a boundary moves among words and reorders nothing.
- **code_view,** since a worksheet is prose, and each line needs its own direction.
- **dialog,** since a deleted worksheet is brought back from a toast, with no question asked.
- **MultiSelect,** since plain checkboxes also show which worksheets a paper leaves out.
