Unit 4 grammar quiz (Mr Hany)
Choose the correct answer:

1- If it rains, we (stay - will stay - stayed) at home.
Answer: will stay
2- Nour has lived in Maadi (for - since - ago) 2019.
Answer: since
3- What is the opposite of "ancient" (قديم)?
a) huge
b) modern ✓
c) famous
4- The Citadel ...... by Saladin.
a) built	c) was built *
b) builds	d) is building
5- Which of these is an adverb?
a) quickly ✓
b) friendly
c) lovely
الإجابة: ب
6- According to the passage, why was the train late?
a) fog ✓ b) repairs c) crowds
