// The built-in pronunciations were written by hand, and a slip in one gives a chain that's said
// aloud as the wrong number. So each word's digits are worked out a second time here, from its
// spelling alone. The rules give one answer for a word, so they can't agree with two.
import ./list_file
import ./sounds { digits_text }

const words_file: [u8] = embed "words.txt"

// The digits that a run of letters usually stands for, with `_` for the start or the end of the
// word. The first that matches is used, so silent and soft letters come before plain ones. Any
// other letter stands for no digit.
const spelling_rules = """
  _kn=2 _gn=2 mb_=3 stle=05 igh= ugh=
  sci=0 sce=0 ce=0 ci=0 cy=0 dg=6 ge=6 gi=6 gy=6 ssion=62 sion=62 tion=62 sure=64 ture=64
  tch=6 ch=6 sh=6 ph=8 ck=7 ng_=2
  bb=9 cc=7 dd=1 ff=8 gg=7 ll=5 mm=3 nn=2 pp=9 rr=4 ss=0 tt=1 zz=0
  b=9 c=7 d=1 f=8 g=7 j=6 k=7 l=5 m=3 n=2 p=9 q=7 r=4 s=0 t=1 v=8 x=70 z=0
  """

// The words that aren't said as those rules have it, each with a spelling that is.
const respellings = """
  anchor=anker archive=arkive bagel=baygul bomber=bommer burger=burgur caesar=seezer calf=kaf
  chalk=chawk fasten=fassen finger=fingur gear=gheer gecko=ghecko geyser=guyzer gift=ghift
  giggle=ghiggle girl=gurl gizmo=ghizmo glacier=glaysher hanger=hang_er heartache=hartake
  island=eyeland lambs=lamz muscle=mussel ocean=oshun orchid=orkid pizza=peetsa raspberry=razberry
  salmon=sammon sapphire=saffire school=skool seizure=seesure shepherd=shepperd singer=sing_er
  soldier=soljer sugar=shoogar tiger=tygur tissue=tishoo tongue=tung xylophone=zylophone
  """

fn pairs_in(text: Str) -> List<(Str, Str)> {
  text.words().map(pair => {
    (left, right) = pair.cut('=')
    (left, right else panic("{pair} has no ="))
  })
}

fn digits_by_spelling(rules: [(Str, Str)], spelling: Str) -> Text {
  marked = "_{spelling}_"
  var at = 0, digits = ""
  while at < marked.size {
    (letters, heard) = rules.first_where(rule => marked[at..].starts_with(rule.0)) else ("?", "")
    digits.add(heard)
    at += letters.size
  }

  digits
}

test "every built-in word has the digits that it's said with" {
  (rules, irregular) = (pairs_in(spelling_rules), pairs_in(respellings))
  list = list_file.built_in()
  lines = (words_file.utf8() else panic("it's text")).lines()
  spellings = lines.filter(line => not line.starts_with("#")).map(line => line.cut(' ').0)
  expect list.size() == spellings.size

  for spelling in spellings {
    said = irregular.first_where(pair => pair.0 == spelling)?.1 else spelling
    listed = list.words_spelled(spelling).map(word => digits_text(word.digits()))
    expect (spelling, listed) == (spelling, [digits_by_spelling(rules, said)])
  }
}
