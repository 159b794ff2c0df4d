// One question before and after importing, to show what the page is for.
import icons { Icon }
import ../reading/review { Review }
import ../reading/worksheet { Worksheet }
import ./writing { Lettered, Stem }

const typed = "س3: ما معنى river؟\n(أ)بحر ب- نهر c) جبل\nالإجابات: ٣-b"

pub view Specimen() {
  live question = Review(Worksheet(typed)).ready()[0]

  <figure class="wide-only" aria-label="A question before and after importing">
    <p class="written typed" dir="rtl">{typed}</p>
    <Icon name={icons.arrow_right}/>
    <div class="sheet read" dir="rtl">
      <Stem text={@question.stem}/>
      <ol>
        for at, option in @question.options key at {
          <li class.right={at == @question.answer}>
            <Lettered
              symbol={@question.lettering.symbol(at)}
              text={option}
              signs={@question.sign_direction()}
            />
          </li>
        }
      </ol>
    </div>
  </figure>
}
