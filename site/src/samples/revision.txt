مراجعة شهر مارس – Prep 1 Revision
أستاذة منى عادل ، سنتر الدقي

أولًا: الدراسات الاجتماعية
١- في أي محافظة يقع السد العالي؟
أ) الأقصر    ب) أسوان    ج) قنا    د) سوهاج
٢- تربط قناة السويس البحر الأحمر بـ ...... (البحر المتوسط – بحر العرب – البحر الأسود)
3) أي مما يلي من فروع النيل في الدلتا؟
(أ) رشيد   (ب) دمياط   (جـ) أ و ب معًا   (د) لا شيء مما سبق

اقرأ القطعة ثم أجب عن السؤالين ٤ و٥:
وُلد نجيب محفوظ في حي الجمالية بالقاهرة عام ١٩١١، وجعل من حاراتها مسرحًا لرواياته. وفي عام 1988 صار أول أديب عربي ينال جائزة Nobel في الأدب.
س٤: أين وُلد نجيب محفوظ؟
أ- العباسية   ب- شبرا   ج- الجمالية
س٥: متى نال جائزة Nobel؟
أ- ١٩١١   ب- ١٩٨٨   ج- ٢٠٠٦

Section B: English
Q6. The word مكتبة means ....... in English.
a) library b) bakery c factory d) station
7 - Salma ...... to school by metro every day.
A. go
B. goes
C. going

Read the passage, then answer questions 8-10:
Every Friday, Omar helps his uncle sail a felucca near Zamalek. They leave at sunset, when the north wind is strong and the river is quiet.
8. When do they leave? a) at dawn b) at noon c) at sunset
٩. Who does Omar help? a) his uncle b) his father c) his friend
10. Why do they leave then?
a) The wind is strong.
b) The river is quiet.
c) Both a and b

الإجابات Answer key
١- ب   ٢- البحر المتوسط   ٣- ج   4- ج   ٥- b
6-a   7-B   8-c   10-c
٧- ج
