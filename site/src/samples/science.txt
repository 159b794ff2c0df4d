تدريبات علوم ورياضيات – الصف الثاني الإعدادي

(١) H₂O هي الصيغة الكيميائية لـ ......
أ) الملح   ب) الماء   ت) السكر   ث) الخل
(٢) ما وحدة قياس القوة؟
أ) Joule   ب) Watt   ت) Newton   ث) Volt
(٣) إذا كان x + 7 = 2 فما قيمة x؟
أ) 5   ب) 9   ت) -9   ث) -5
(٤) أي مما يلي من الفلزات؟
أ) الحديد   ب) النحاس   ت) الذهب   ث) جميع ما سبق
(٥) ما الجذر التربيعي للعدد ١٤٤؟
أ) ١٢   ب) ١٤   ت) ٧٢   ث) ٢٤

نموذج الإجابة
السؤال	١	٢	٣	٤	٥
الإجابة	ب	ت	ث	ث	أ
