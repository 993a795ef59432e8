import random { Rng }
import tasks

fn facts(title: Str, description: Str = "") -> Facts {
  fields: state.Fields = Map.of_pairs([("department", "Space Science")])
  Facts.of(Item { title, description, fields }, [TermId { text: "planets" }])
}

fn mentions(title: Str, phrase: Name) -> Bool { Test.for_phrase(phrase).holds(facts(title)) }

test "a phrase matches whole words, whatever their case and spacing" {
  expect mentions("The SOLAR\n system, mapped", "solar system")
  expect mentions("Mercury's orbit.", "orbit") and mentions("Mercury's orbit.", "mercury")
  expect mentions("CAFE\u{301} prices", "café")
  expect not mentions("Orbital period", "orbit") and not mentions("Start here", "art")
  expect mentions("Modern C++", "c++") and not mentions("Modern C#", "c++")
  expect mentions("水星の軌道", "軌道")
}

test "half-width katakana has the words that ordinary katakana has" {
  expect mentions("USBｶﾒﾗ", "USB") and mentions("ｶﾞｽ", "ガス") and not mentions("ｶﾞｽ", "カ")
}

test "an invisible character isn't a word, and only a zero-width space ends one" {
  expect mentions("\u{feff}Orbit\u{200e}", "orbit") and mentions("Orbit", "\u{200b} orbit \u{ad}")
  expect mentions("An\u{200b}orbit", "orbit") and not mentions("St\u{ad}art", "art")
  expect not mentions("An or\u{ad}bit", each("\u{ad}", "\u{200b} \u{200b}"))
}

// A text is drawn as a list of pieces, so the test knows its words without having to find them.
type Piece = word(Text) | sign(Text) | gap

// Letters and digits join up into words. A sign is a word by itself.
const letters: List<Text> = ["a", "é", "я", "5", "ب", "क", "수", "성", "ａ", "５"]
const signs: List<Text> = [".", "+", "'", "。", "水", "の", "ー", "🙂"]
const gaps: List<Text> = [" ", "  ", "\n", "\u{a0}", "\u{3000}"]
const invisibles: List<Text> = ["\u{ad}", "\u{feff}", "\u{200d}", "\u{2060}", "\u{fe0f}"]

fn pick(edit rng: Rng, choices: [Text]) -> Text { choices[rng.below(choices.size)] }

// It begins and ends with something other than a gap, and has a gap or a sign between any two
// words.
fn random_pieces(edit rng: Rng, letter: Str, sign: Text, count: Int) -> List<Piece> {
  var pieces = List<Piece>()
  for _ in 0..count {
    piece: Piece = if rng.below(2) == 0 {
      :word(letter.repeat(1 + rng.below(2)))
    } else {
      :sign(sign)
    }

    would_join = piece is :word(_) and pieces.last() is some(:word(_))
    if would_join or (not pieces.is_empty() and rng.below(2) == 0) { pieces.push(:gap) }
    pieces.push(piece)
  }

  pieces
}

// Its case, its kinds of space and its invisible characters should make no difference.
fn written(edit rng: Rng, pieces: [Piece]) -> Text {
  var text = ""
  for piece in pieces {
    text.add(match piece {
      :word(word) => if rng.below(2) == 0 { unicode.upper(word) } else { word }
      :sign(sign) => sign
      :gap => pick(edit rng, gaps)
    })
  }

  var pasted = ""
  for char in text.chars {
    pasted.push_char(char)
    if rng.below(8) == 0 { pasted.add(pick(edit rng, invisibles)) }
  }

  pasted
}

test "a text has a phrase just when it has the same words, signs and gaps in a row" (seed: u64) {
  var rng = random.new(seed)
  for letter in letters {
    for sign in signs {
      text = random_pieces(edit rng, letter, sign, 1 + rng.below(6))
      phrase = random_pieces(edit rng, letter, sign, 1 + rng.below(3))
      runs = List.filled_by(text.size, at => copy text[at..].first_items(phrase.size))
      title = written(edit rng, text)
      typed = written(edit rng, phrase).replace("\n", " ")  // A Name can't have a line break.
      expect mentions(title, typed) == runs.has(phrase)
    }
  }
}

// Each character on the left counts as the one in its place on the right. All but the last row are
// Unicode's <wide> and <narrow> forms.
const twin_rows: List<(Text, Text)> = [
  ("！\u{ff02}＃＄％＆＇（）＊＋，－．\u{ff0f}０１２３４５６７８", "!\"#$%&'()*+,-./012345678"),
  ("９：；＜＝＞？＠ＡＢＣＤＥＦＧＨＩＪＫＬＭＮＯＰ", "9:;<=>?@ABCDEFGHIJKLMNOP"),
  ("ＱＲＳＴＵＶＷＸＹＺ［\u{ff3c}］＾＿\u{ff40}ａｂｃｄｅｆｇｈ", "QRSTUVWXYZ[\\]^_`abcdefgh"),
  ("ｉｊｋｌｍｎｏｐｑｒｓｔｕｖｗｘｙｚ\u{ff5b}｜\u{ff5d}～｟｠", "ijklmnopqrstuvwxyz\{|}~⦅⦆"),
  ("｡｢｣､･ｦｧｨｩｪｫｬｭｮｯｰｱｲｳｴｵ", "。「」、・ヲァィゥェォャュョッーアイウエオ"),
  ("ｶｷｸｹｺｻｼｽｾｿﾀﾁﾂﾃﾄﾅﾆﾇﾈﾉﾊ", "カキクケコサシスセソタチツテトナニヌネノハ"),
  ("ﾋﾌﾍﾎﾏﾐﾑﾒﾓﾔﾕﾖﾗﾘﾙﾚﾛﾜﾝ", "ヒフヘホマミムメモヤユヨラリルレロワン"),
  ("ﾞﾟ\u{ffa0}\u{3000}", "\u{3099}\u{309a}\u{3164} "),
  ("ﾡﾢﾣﾤﾥﾦﾧﾨﾩﾪﾫﾬﾭﾮﾯﾰﾱ", "ㄱㄲㄳㄴㄵㄶㄷㄸㄹㄺㄻㄼㄽㄾㄿㅀㅁ"),
  ("ﾲﾳﾴﾵﾶﾷﾸﾹﾺﾻﾼﾽﾾￂￃￄￅ", "ㅂㅃㅄㅅㅆㅇㅈㅉㅊㅋㅌㅍㅎㅏㅐㅑㅒ"),
  ("ￆￇￊￋￌￍￎￏￒￓￔￕￖￗￚￛￜ", "ㅓㅔㅕㅖㅗㅘㅙㅚㅛㅜㅝㅞㅟㅠㅡㅢㅣ"),
  ("￠￡￢￣￤￥￦￨￩￪￫￬￭￮", "¢£¬¯¦¥₩│←↑→↓■○"),
  ("‘’“”\u{2010}\u{2011}", "''\"\"--"),
]

// Each is another way to type something, and then its ordinary form.
const twins: List<(Text, Text)> = twin_rows.flat_map(((others, ordinary)) => {
  (left, right) = (others.char_list(), ordinary.char_list())
  List.filled_by(left.size, i => ("{left[i]}", "{right[i]}"))
}) + [("ｶﾞ", "ガ"), ("ﾊﾟ", "パ"), ("ｳﾞ", "ヴ"), ("ｶ\u{3099}", "ガ"), ("カﾞ", "ガ")]

fn typed_either_way(edit rng: Rng, pieces: [(Text, Text)]) -> Text {
  var text = ""
  for (other, ordinary) in pieces {
    text.add(if rng.below(2) == 0 { other } else { ordinary })
  }

  text
}

// Whether it's found in a title, and in a description. It's none if the phrase would be refused.
fn is_found(phrase: Str, text: Str) -> (Bool, Bool)? {
  rule = Test.for_phrase(try Name.of(phrase))
  (rule.holds(facts(text)), rule.holds(facts("b", text)))
}

test "swapping characters that count as the same never changes what's found" (seed: u64) {
  var rng = random.new(seed)
  for twin in twins {
    neighbor = pick(edit rng, letters + signs + invisibles + [" "])
    alphabet = [twin, twin, twins[rng.below(twins.size)], (neighbor, neighbor)]
    text = List.filled_by(1 + rng.below(6), _ => alphabet[rng.below(alphabet.size)])
    start = rng.below(text.size)
    phrase = copy text[start..].first_items(1 + rng.below(3))
    (plain_text, plain_phrase) =
      (text.map(each => each.1).join(""), phrase.map(each => each.1).join(""))
    expect is_found(typed_either_way(edit rng, phrase), typed_either_way(edit rng, text))
      == is_found(plain_phrase, plain_text)
  }
}

test "characters that only look alike stay apart" {
  for (one, other) in [
    ("¹", "1"),
    ("①", "1"),
    ("㎏", "kg"),
    ("…", "..."),
    ("–", "-"),
    ("ｰ", "-"),
    ("′", "'"),
    ("„", "\""),
    ("’", "”"),
    ("ｶ", "か"),
    ("ｧ", "ア"),
  ] {
    expect not mentions(one, other) and not mentions(other, one)
  }
}

test "a phrase is missed in the cases that README.md lists" {
  expect not mentions("İstanbul", "istanbul")
  expect not mentions("ノートPC2台", "PC") and not mentions("Orbit¹", "orbit")
  expect not mentions("ဗုဒ္ဓဟူးဂြိုဟ်", "ဂြိုဟ်") and mentions("ဗုဒ္ဓဟူး ဂြိုဟ်", "ဂြိုဟ်")
}

test "a phrase is in the title or the description, and not across them" {
  expect Test.for_phrase("system design").holds(facts("Solar", "System design"))
  expect not Test.for_phrase("solar system").holds(facts("Solar", "System design"))
}

test "a field's whole value has to match" {
  expect Test.for_field("department", "space science").holds(facts("Orbits"))
  expect not Test.for_field("department", "Science").holds(facts("Orbits"))
  expect not Test.for_field("author", "Space Science").holds(facts("Orbits"))
}

test "a field test tells widths apart" {
  expect not Test.for_field("department", "Ｓpace Science").holds(facts("Orbits"))
}

test "a condition needs all of one list, one of the next and none of the last" {
  yes: Test = :tagged(Set.of([TermId { text: "planets" }]))
  no: Test = :tagged(Set.of([TermId { text: "metals" }]))
  item = facts("Orbits")
  expect Condition { all_of: [yes, yes], any_of: [no, yes], none_of: [no, no] }.fits(item)
  expect Condition { none_of: [no] }.fits(item)
  expect not Condition { all_of: [yes, no] }.fits(item)
  expect not Condition { all_of: [yes], any_of: [no] }.fits(item)
  expect not Condition { all_of: [yes], none_of: [no, yes] }.fits(item)
  expect not Condition {}.fits(item)
}

// A test counts CPU time in steps, so a slow machine gets the same result.
test "the most field tests that a split may have are quick on a long value" {
  item = Item {
    title: "Orbits",
    description: "",
    fields: Map.of_pairs([("author", "É".repeat(100))]),
  }

  condition = Condition { none_of: List.filled_by(600, i => Test.for_field("author", "{i}")) }
  fitting = tasks.isolated(limits: tasks.Limits { cpu: :total(3s) }, () => {
    List.filled(2_000, item).count(each => condition.fits(Facts.of(each, [])))
  })

  expect fitting == 2_000
}
