// Finds the options that only make sense where they are, such as "all of the above" and "أ و ب".
// It leans toward yes, since a needless yes only leaves one question's options unshuffled.
import ../text/labels { Lettering, hamza }
import ../text/script { fold, read_number, terms }

// These point at other options wherever they appear.
const pointers = terms("""
  above aforementioned preceding previous former latter option options choice choices answer
  answers سبق السابق السابقة السابقتان السابقتين السابقان السابقين أعلاه أدناه الإجابة
  الإجابات الإجابتان الإجابتين إجابة الخيار الخيارات الخياران الخيارين الاختيار الاختيارات
  الاختياران الاختيارين البديلان البديلين البدائل
  كلاهما كليهما كلتاهما كلتيهما معا جميعها كلها جميعهم كلهم منها منهما
  """)

// These do so only together. Each is folded, as terms are.
const phrases = [
  "of these", "of them", "of those", "the others", "the below", "the following", "all are",
  "both are", "none is", "none are", "neither is", "all correct", "all true", "ما ذكر", "مما ذكر",
  "ما تقدم", "مما تقدم", "ما يلي", "مما يلي", "غير ذلك", "كل ذلك", "خلاف ذلك", "كل المذكور",
  "of the mentioned", "ما تم ذكره", "مما تم ذكره", "ما ورد", "مما ورد",
]

// An option that has nothing but these, letters and joiners is about the other options.
const stand_ins = terms("""
  all both neither either none otherwise first second third fourth last الكل الجميع الاثنان الاثنين
  الأول الأولى الثاني الثانية الثالث الثالثة الرابع الرابعة الأخير الأخيرة الاتنين
  """)

const joiners = terms("""
  and or nor not but only just of the two three same as is are correct true right wrong except
  together و أو لا ولا ليس كل كلا من فقط عدا إلا مع مثل صحيح صحيحة صحيحان صحيحتان صحيحين
  false incorrect possible mentioned listed صح خطأ خاطئ خاطئة خاطئان خاطئتان
  """)

pub fn refers_to_others(option: Str, lettering: Lettering) -> Bool {
  // A hamza only stands for "د" after "and", since an option may be about one.
  spelled = with_ordinals_spelled(option).replace("و {hamza}", "و د").replace("و{hamza}", "ود")
  words = terms(spelled).flat_map(term => split_at_and(term))
  if has_pointer(words) { return true }

  // "ما" and "مما" are often typed with no space after them, as in "جميع ماذكر".
  if words.any(word => word.contains("ما")) {
    if has_pointer(terms(fold(option).replace("ما", "ما "))) { return true }
  }

  if has_bracketed_symbol(option, lettering) { return true }

  // A letter by itself is an answer in its own right, such as a blood group. So is "1 and 2" among
  // lettered options, but not "both 1 and 2".
  has_stand_in = words.any(word => stand_ins.has(word))
  is_list = words.all(word => {
    is_symbol(word, lettering)
      or stand_ins.has(word)
      or joiners.has(word)
      or (has_stand_in and is_symbol(word, :digits))
  })

  names_one = words.size > 1 and words.any(word => is_symbol(word, lettering))
  (is_list and (names_one or has_stand_in)) or joins_symbols(words, lettering)
}

fn with_ordinals_spelled(option: Str) -> Text {
  fold(option).replace("1st", "first").replace("2nd", "second").replace("3rd", "third")
}

fn has_pointer(words: [Text]) -> Bool {
  spaced = " {words.join(" ")} "
  words.any(word => pointers.has(word)) or phrases.any(phrase => spaced.contains(" {phrase} "))
}

// Arabic writes "and" with no space after it, as in "أ وب" or even "أوب".
fn split_at_and(term: Str) -> List<Text> {
  (before, some(after)) = term.cut_text("و") else return [term]
  is_joined = before is "" | "ا" | "ب" | "ج" and (after.char_count() == 1 or stand_ins.has(after))
  if is_joined { terms("{before} {after}") } else { [term] }
}

fn is_symbol(term: Str, lettering: Lettering) -> Bool {
  term != hamza
    and lettering.position_of(term) is not none
    and (lettering.is_numeric() or read_number(term) is none)
}

// Finds "a and c" inside a longer sentence.
fn joins_symbols(words: [Text], lettering: Lettering) -> Bool {
  named = words.filter(word => not joiners.has(word))
  for at in 1..named.size {
    if is_symbol(named[at - 1], lettering) and is_symbol(named[at], lettering) { return true }
  }

  false
}

// Finds the "(b)" in "the opposite of (b)".
fn has_bracketed_symbol(option: Str, lettering: Lettering) -> Bool {
  option.split('(').list()[1..].any(part => is_symbol(part.cut(')').0.trim(), lettering))
}
