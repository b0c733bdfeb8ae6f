import unicode
import ./ledger { Ledger, Prefix }
import ./legends { Legend }
import ./marker { Original }
import ./packing { Bundle, Entry }
import ./pages
import ./samples
import ./sheets

// The scopes in which a whole text is always found.
const whole_scopes: List<Scope> = [:whole_text, :whole_or_body]

fn finder_of(wanted: Str, scope: Scope = :whole_text) -> Finder {
  Finder([needles.of(wanted, scope)])
}

fn finder_of_all(wanted: [Text]) -> Finder {
  Finder(wanted.map(text => needles.of(text, :whole_text)))
}

fn quotes(text: Str, withheld: Str, scope: Scope = :whole_text) -> Bool {
  finder_of(withheld, scope).quoted_by(text) is not none
}

test "a quotation is found however it's laid out" {
  expect quotes("She wrote:\n> SETTLE at\n> two million", "Settle at two million.")
  expect quotes("(set\u{ad}tle at the cafe\u{301})", "Settle at the CAFÉ")
  expect quotes("他说我们会输的", "我们会输")
}

test "part of a word or of a text isn't a quotation" {
  expect not quotes("Take note", "No")
  expect not quotes("Settle at two", "Settle at two million")
  expect not quotes("Anything", " \n")
}

test "a text needs 16 letters or digits to be found inside other words" {
  expect quotes("xSettle for 2000000x", "Settle for 2,000,000")
  expect not quotes("xSettle for 200000x", "Settle for 200,000")
}

test "a quotation is found where a sheet's line break sets it apart" {
  full_row = each("x".repeat(80), "x".repeat(160), "{"é".repeat(79)}x")
  expect quotes("{full_row}secret plan", "secret plan")
  expect quotes("{"x".repeat(68)}\tsecret\tplans", "secret plan")
  expect quotes("{"a\n".repeat(55)}{full_row}secret plan", "secret plan")
  expect not quotes("x{full_row}secret plan", "secret plan")
}

test "a quotation is found where a sheet's line break cuts one of its words" {
  expect quotes("{"-".repeat(77)}secret plan", "secret plan")

  // The withheld text's own sheet would cut its long word in the same place.
  withheld = "key {"k".repeat(100)}"
  expect quotes("{"x".repeat(80)}{withheld}", withheld)
  expect quotes("key\n{"k".repeat(80)}\n{"k".repeat(20)}", withheld)
}

test "an email's body counts by itself, unless it's only a few words" {
  email = "From: ann\r\nTo: bob\r\n\r\nSettle at two million."
  expect quotes("> Settle at two million.", email, :whole_or_body)
  expect not quotes("> Settle at two million.", email, :whole_text)
  expect not quotes("Thanks", "From: ann\n\nThanks", :whole_or_body)
  expect quotes("Fwd\nFrom: ann\n\nThanks", "From: ann\n\nThanks", :whole_or_body)
}

test "the first and longest quotation is named, and words are only run together if there's none" {
  finder = finder_of_all(["Settlefortwomillion", "Pay", "Pay them"])
  expect finder.quoted_by("Settlefortwomillion. Pay them.") == 0
  expect finder.quoted_by("Settle for two million. Pay them.") == 2
}

type Word = a | ab | b

table Alphabet | a: Str | b: Str {
  english      | "a"    | "b"
  french       | "a"    | "é"
  greek        | "α"    | "β"
  russian      | "я"    | "б"
}

fn Alphabet.spell(self, words: [Word], gap: Str) -> Text {
  words.map(word => word.name.replace("a", @a).replace("b", @b)).join(gap)
}

fn has_run(words: [Word], run: [Word]) -> Bool {
  run.size > 0 and any at in 0..=words.size - run.size { words[at..at + run.size] == run }
}

fn has_many_letters(words: [Word], run: [Word]) -> Bool {
  letters = Alphabet.english.spell(run, "")
  letters.size >= 16 and Alphabet.english.spell(words, "").contains(letters)
}

test "it agrees with a plain search" (
  text: List<Word>,
  withheld: List<List<Word>>,
  alphabet: Alphabet,
) {
  finder = finder_of_all(withheld.map(run => alphabet.spell(run, ", ")))
  is_quoted = withheld.map(run => has_run(text, run) or has_many_letters(text, run))
  match finder.quoted_by(alphabet.spell(text, "\n> ")) {
    some(at) => expect is_quoted[at]
    none => expect not is_quoted.has(true)
  }
}

// Fillers of these widths put the end of a row before, inside and after the letters that follow.
type Width = Int where 76 <= it <= 82
type Piece = letters(Word) | filler(Width) | space | dash | line_feed | form_feed

fn Piece.text(self) -> Text {
  match self {
    :letters(word) => word.name
    :filler(width) => "x".repeat(width)
    :space => " "
    :dash => "-"
    :line_feed => "\n"
    :form_feed => "\u{c}"
  }
}

fn shows(text: Str, word: Word) -> Bool { text.split_in(ascii_set(" -\n\u{c}")).has(word.name) }

test "a word is found just when the text or its sheets show it" (pieces: List<Piece>) {
  text = pieces.map(piece => piece.text()).join("")
  for word in Word.all {
    expect quotes(text, word.name)
      == (shows(text, word) or pages.split(text).any(page => shows(page, word)))
  }
}

// What mail programs and text extractors put inside a text, or leave of its spaces.
table Gap   | text: Str {
  nothing   | ""
  space     | " "
  quoting   | "\r\n> "
  hyphen    | "-\n"
  soft_wrap | "=\n"
  page      | "\u{c}"
}

test "a sentence is found whatever surrounds it and wherever it's broken" (
  before: Text,
  after: Text,
  gaps: List<Gap>,
) {
  sentence =
    each("We would lose at trial", "Мы проиграем это дело", "From: ann\n\nNo, we do not pay")
  var broken = ""
  for at, char in sentence.replace(" ", "").char_list() {
    broken.add("{char}{(gaps.get(at) else :nothing).text}")
  }

  for scope in whole_scopes {
    expect quotes("{before}{sentence}{after}", sentence, scope)
    expect quotes("{before}{broken}{after}", sentence, scope)
  }
}

test "a short text is found beside any character that isn't a letter or a digit" {
  finder = finder_of("Falcon")
  for code in 0..0x3400 {
    char = Char.of(u32(code)) else panic("the surrogates come later")
    if unicode.fold_full("{char}").chars.any(c => unicode.is_letter(c) or unicode.is_digit(c)) {
      continue
    }

    expect (char, finder.quoted_by("{char}Falcon{char}")) == (char, 0)
  }
}

// ## Signs such as ™

test "a short text is found without whichever symbol it has, and nothing else is" {
  set_time_limit(120s)
  for code in 0..0x20000 {
    char = Char.of(u32(code)) else continue
    if not unicode.is_punctuation_or_symbol(char) or unicode.script(char) is :han { continue }
    expect (char, covered("Ask Falcon, or Falconry.", "Falcon{char}")) == (char, ["Falcon"])
  }
}

test "a Chinese radical stands for its letter, and can't be left out" {
  expect covered("山田、本田", "\u{2f2d}田") == ["山田"]
}

table Sign   | text: Str {
  unmarked   | ""
  registered | "®"
  trademark  | "™"
  service    | "℠"
  numero     | " №"
}

// A word's sign, and whether it has a ligature, a wide letter or an accent that's typed apart.
data Dress { sign: Sign, is_typeset: Bool }

fn dressed(dresses: [Dress]) -> Text {
  spellings = [
    ("fig", "\u{fb01}g"),
    ("café", "cafe\u{301}"),
    ("Zorvex", "Ｚorvex"),
    ("late", "ｌate"),
  ]
  var text = ""
  for at, dress in dresses {
    (plain, typeset) = spellings[at]
    text.add("{if dress.is_typeset { typeset } else { plain }}{dress.sign.text} ")
  }

  text
}

test "a text or a body is found whichever signs it has, and whichever its quotation has" (
  sought: [Dress; 4],
  quoted: [Dress; 4],
) {
  for count in 1..=4 {
    (wanted, text) = (dressed(sought[..count]), dressed(quoted[..count]))
    found = covered("Re™: {text}and more", wanted)
    expect found.size == 1
      and text.strip_prefix(found[0]) is some(rest)
      and not rest.chars.any(char => unicode.is_letter(char))
  }

  expect quotes(dressed(quoted), "From: ann\n\n{dressed(sought)}", :whole_or_body)
}

test "a sign is still read as its letters, and may be left out from inside a word" {
  expect covered("ZorvexTM, Zorvex™, Zorvex℠", "Zorvex™") == ["ZorvexTM", "Zorvex™", "Zorvex"]
  expect covered("ZorvexPlus, Zorvex Plus", "Zorvex™Plus") == ["ZorvexPlus", "Zorvex Plus"]
  expect covered("Use ™ or ℠ here", "™") == ["™"]
}

test "a raised digit, a fraction or a numeral isn't left out" {
  (wanted, other) = each(("10²", "10"), ("1½", "1"), ("Henry Ⅷ", "Henry"), ("CO₂", "Co."))
  expect not quotes(other, wanted)
}

// ## Stamped copies

test "only a line that's one of this program's headings lets stamps be left out" {
  (line, is_heading) = each(
    ("Document P-00000001 to P-00000002", true),
    ("Document P-00000002 to P-00000003, attached to P-00000001", true),
    ("", false),
    ("Document P-1 to P-2", false),
    ("Document P-00000001 to Q-00000002", false),
    ("Document P-00000001 to P-00000002 is missing", false),
    ("See Document P-00000001 to P-00000002", false),
  )
  expect quotes("{line}\nPay\nP-00000001\nthem", "Pay them") == is_heading
}

test "other stamps and footers are part of the text" {
  footer = each("Page 1 of 2", "DEF-00000001", "P-001", "See P-00000001")
  text = "Document P-00000001 to P-00000002\nPay\n{footer}\nthem"
  expect not quotes(text, "Pay them") and not quotes("Pay them", text)
}

test "headings and stamps can still be quoted, and by themselves they match nothing else" {
  blank_sheet = "Document P-00000001 to P-00000001\n\n\n  P-00000001\n\u{c}"
  expect quotes("Fwd\n{blank_sheet}", blank_sheet) and quotes(blank_sheet, "P-00000001")
  expect not quotes("Anything at all", blank_sheet)
}

test "a stamped email's body counts by itself" {
  email = Printing { lawsuit: :short, is_attachment: false }.of("From: ann\n\nPay them\u{c}in May.")
  expect quotes("> Pay them in May.", email, :whole_or_body)
  expect not quotes("> Pay them in May.", email, :whole_text)
}

// The longest prefix makes a heading that's wrapped when its sheet is printed on another.
table Lawsuit | prefix: Str {
  short       | "P"
  numbered    | "OLD-CASE_2"
  long        | "SMITH-AND-SONS-V-JONES-BROTHERS-00000001"
}

data Printing { lawsuit: Lawsuit, is_attachment: Bool, legend: Legend = :absent }

// Returns a volume that has the text, on the program's own sheets.
fn Printing.of(self, text: Str) -> Text {
  var matter = Ledger(Prefix.of("{@lawsuit.prefix}") else panic("each prefix is valid"))
  extent = sheets.measure(matter, text, @is_attachment, @legend)
  entry = Entry { ..samples.entry("text", extent.bytes, extent.page_count), legend: @legend }
  var family = Bundle(if @is_attachment { samples.entry("cover") } else { entry })
  if @is_attachment { family.attach(Entry { ..entry, parent: "cover" }) }
  matter.add_volume(family)
  sheets.render(matter, matter.volumes[0], Map.of_pairs([("cover", ""), ("text", text)]))
}

// What a memo may say that looks like a part of a sheet.
type Content = plain(Piece) | full_page | page_number(Lawsuit) | legend(Legend) | sheet(Printing)

fn Content.text(self) -> Text {
  match self {
    :plain(piece) => piece.text()
    :full_page => "line\n".repeat(55)
    :page_number(lawsuit) => "\n{"{lawsuit.prefix}-00000001".pad_start(80)}\n"
    :legend(legend) => "\n{legend.line()}"
    :sheet(printing) => printing.of("exhibit")
  }
}

test "any text and its sheets quote each other" (middle: List<Content>, printing: Printing) {
  text = "Pay {middle.map(part => part.text()).join("")}\u{c}them"
  copied = printing.of(text)
  for scope in whole_scopes {
    expect quotes("See below.\n{copied}Regards", text, scope) and quotes(text, copied, scope)
  }
}

test "half of a wrapped heading at the foot of a sheet doesn't swallow the stamp" {
  printing = Printing { lawsuit: :long, is_attachment: false }
  exhibit = printing.of("exhibit")
  text = "Pay {exhibit}{"line\n".repeat(55)}{exhibit}\u{c}them"
  expect quotes(printing.of(text), text)
}

// What may become of sheets before they come back.
type Handling = untouched | windows_lines | no_form_feeds | extracted | quoted

fn Handling.of(self, text: Str) -> Text {
  lines = text.replace("\u{c}", "").lines()
  match self {
    :untouched => text
    :windows_lines => text.replace("\n", "\r\n")
    :no_form_feeds => lines.join("\n")
    :extracted => lines.filter(line => not line.is_blank()).map(line => line.trim()).join("\n")
    :quoted => lines.map(line => "> {line}").join("\n")
  }
}

type Printings = List<Printing> where 1 <= it.size <= 3

test "a memo and a copy of its copies quote each other, however the copy came back" (
  middle: List<Piece>,
  printings: Printings,
  handling: Handling,
) {
  cited = Lawsuit.all.map(lawsuit => "{lawsuit.prefix}-00777777\n").join("")
  memo = "Read these:\n{cited}{middle.map(piece => piece.text()).join("")}\u{c}Then pay."
  var copied = copy memo
  for printing in printings { copied = printing.of(copied) }
  expect quotes(handling.of(copied), memo) and quotes(memo, handling.of(copied))
}

// ## Legends on stamped copies

fn sheets_with(legend: Legend, text: Str) -> Text {
  Printing { lawsuit: :short, is_attachment: false, legend }.of(text)
}

fn quote_each_other(a: Str, b: Str) -> Bool { quotes(a, b) and quotes(b, a) }

test "a memo that has a legend typed into it is found in its copy, however that came back" {
  memo = "CONFIDENTIAL\nPay\nCONFIDENTIAL\u{c}them\u{c}now\n\nCONFIDENTIAL"
  copied = sheets_with(each(Legend.all), memo)
  handling = each(Handling.all)
  expect quote_each_other(handling.of(copied), memo)
  expect quotes(handling.of(copied + sheets_with(each(Legend.all), "")), memo)
}

test "a legend is read past when another printing puts its stamp on the next sheet" {
  memo = "{"line\n".repeat(each(49..=56))}{each(Legend.all).line()}\u{c}Then pay."
  expect quote_each_other(sheets_with(each(Legend.all), sheets_with(each(Legend.all), memo)), memo)
}

test "a legend is read past when its sheet is quoted, and then printed again" {
  memo = "{"line\n".repeat(each(49..=56))}\u{c}Then pay."
  reply = Handling.quoted.of(sheets_with(:attorneys_only, memo))
  expect quote_each_other(sheets_with(each(Legend.all), reply), memo)
}

test "only a legend that's in its place above a stamp is left out" {
  stamp = "P-00000001".pad_start(80)
  (foot, is_margin) = each(
    ("CONFIDENTIAL\n{stamp}", true),
    ("  HIGHLY CONFIDENTIAL -\n  ATTORNEYS' EYES ONLY\n  {stamp}", true),
    ("CONFIDENTIAL\n\n{stamp.trim()}", true),
    ("CONFIDENTIAL\n\n{stamp}", false),
    ("CONFIDENTIAL\nCONFIDENTIAL\n{stamp}", false),
    ("{stamp}\nCONFIDENTIAL", false),
    ("CONFIDENTIAL DRAFT\n{stamp}", false),
    ("Confidential\n{stamp}", false),
  )
  copied = "Document P-00000001 to P-00000002\n\nPay\n\n{foot}\n\u{c}them"
  expect (quotes(copied, "Pay them"), quotes("Pay them", copied)) == (is_margin, is_margin)
}

test "a copy's legend can still be quoted, and by itself it matches nothing else" {
  blank_sheet = sheets_with(:confidential, "")
  expect quotes(blank_sheet, "confidential") and quotes("Fwd\n{blank_sheet}", blank_sheet)
  expect not quotes("This is confidential.", blank_sheet)
}

// Little or nothing to search for. Redacting a name leaves its sign.
table Remnant | text: Str {
  word        | "keep "
  hidden      | "#### "
  sign        | "######™ "
  rule        | "\n-----\n"
  page        | "\u{c}"
}

type Remnants = List<Remnant> where it.size <= 5

fn stopped_by(withheld: Str, texts: [Text], scope: Scope) -> List<Text> {
  finder = finder_of(withheld, scope)
  texts.filter(text => finder.quoted_by(text) is not none)
}

test "a copy with legends stops the same documents as a copy without them" (
  remnants: Remnants,
  printings: Printings,
  handling: Handling?,
) {
  set_time_limit(120s)
  own = remnants.map(remnant => remnant.text).join("")
  var marked = "{each("", "From: ann\n\n", "Draft\n\nFrom: ann\n\n")}{own}"
  var plain = copy marked
  for printing in printings {
    marked = printing.of(marked)
    plain = Printing { ..printing, legend: :absent }.of(plain)
  }

  // With no other handling, the copies come back double-spaced.
  copies =
    [marked, plain].map(text => handling.map(way => way.of(text)) else text.replace("\n", "\n\n"))
  others = Legend.all.map(legend => sheets_with(legend, "Widgets\u{c}"))
    + Legend.all.map(legend => "Lunch: {own}{legend.words}")
  for scope in whole_scopes {
    expect stopped_by(copies[0], others, scope) == stopped_by(copies[1], others, scope)
  }
}

test "a legend that's typed is still a copy's text, and one of its body's words" {
  copied = sheets_with(each(Legend.all), "{each("", "\n\n")}CONFIDENTIAL")
  expect quotes("This is confidential.", copied)
  email = sheets_with(each(Legend.all), "From: ann\n\nPlease keep this\n\nCONFIDENTIAL")
  expect quotes("So please keep this confidential.", email, :whole_or_body)
}

test "a body whose fourth word is a sign is still found with its legends in it" {
  email = sheets_with(:confidential, "From: ann\n\nPay invoice\u{c}№ 5")
  expect quotes("Pay invoice CONFIDENTIAL № 5 CONFIDENTIAL", email, :whole_or_body)
}

// What an editor or a text extractor may put around a legend's words.
table Punctuation | text: Str {
  nothing         | ""
  space           | " "
  no_break        | "\u{a0}"
  curly           | "’ "
  modifier        | "\u{2bc} "
  en_dash         | " – "
  em_dash         | "—"
  unknown         | "\u{fffd}"
  stars           | "**"
}

test "a legend is known by its letters, whatever its punctuation" (
  marks: [Punctuation; 6],
  wraps: [Bool; 5],
  handling: Handling,
) {
  legend = each(Legend.confidential, Legend.attorneys_only)
  var typeset = "{marks[5].text}"
  for at, word in legend.words.replace("-", "").replace("'", "").words().list() {
    typeset.add("{if at > 0 and wraps[at] { "\n" } else { "" }}{word}{marks[at].text}")
  }

  copies = ["Pay\u{c}them", "####"].map(text => {
    handling.of(sheets_with(legend, text).replace(legend.words, typeset))
  })

  expect quote_each_other(copies[0], "Pay them")
  expect not quotes(copies[0], copies[1])
}

test "a typed line that only has a legend's letters is found in a copy of its copy" {
  memo = "Pay\n[CONFIDENTIAL]\u{c}them"
  copied = sheets_with(each(Legend.all), sheets_with(each(Legend.all), memo))
  expect quote_each_other(each(Handling.all).of(copied), memo)
}

// ## Emails' bodies

// CR LF becomes the last of these when it's converted a second time.
table LineEnd | text: Str {
  unix        | "\n"
  windows     | "\r\n"
  old_mac     | "\r"
  doubled     | "\r\r\n"
}

table Indent | text: Str {
  flush      | ""
  spaces     | "   "
  tab        | "\t"
  no_break   | "\u{a0}"
}

type Few = Int where 0 <= it <= 2

// `banners` counts the paragraphs above the headers, and `from_at` the headers above From:.
data Layout { banners: Few, from_at: Few, extra_blanks: Few, indent: Indent, line_end: LineEnd }

fn Layout.email(self, body: Str) -> Text {
  blanks = "{@indent.text}\n".repeat(@extra_blanks)
  var headers: List<Text> = ["To: bo", "Re: x"]
  headers.insert(@from_at, "FROM: al")
  block = headers.map(header => "{@indent.text}{header}\n").join("")
  banners = "Not from:\nus\n\n{blanks}".repeat(@banners)
  "{blanks}{banners}{block}\n{blanks}{body}".replace("\n", @line_end.text)
}

test "a body is all that follows the first From: in two paragraphs, however they're laid out" (
  layout: Layout,
  printing: Printing?,
) {
  body = each("No, we do\n\nnot pay them now.", "From: cy\n\nnot pay them now.")
  written = layout.email(body)
  email = printing.map(sheet => sheet.of(written)) else written
  expect quotes("Agreed.\n> {body}", email, :whole_or_body) == (layout.banners < 2)
  expect not quotes("not pay them now.", email, :whole_or_body)
  expect quotes("Fwd\n{written}", email, :whole_or_body)
}

test "a stray CR in the headers doesn't make them part of the body" {
  email = "From: ann{each("\r\r", "\n\r", "\r \r")}To: bob\n\nWe do not pay."
  expect quotes("> We do not pay.", email, :whole_or_body)
}

test "a copy's stamp is no part of a body" {
  printing = Printing { lawsuit: each(Lawsuit.all), is_attachment: false }
  body = each("", "Thanks a lot")
  (first, second) = (printing.of("From: ann\n\n{body}"), printing.of("From: bob\n\n{body}"))
  expect not quotes(first, second, :whole_or_body)
}

// ## Occurrences

// Returns each stretch of the text that the passage covers, without its line breaks.
fn covered(text: Str, wanted: Str, hidden: [Span] = []) -> List<Text> {
  places = finder_of(wanted).occurrences(text, hidden)
  shown = pages.split(text).join("").replace("\n", "")
  places.values().flat_map(found => found.map(span => "{shown[span.start..span.end]}"))
}

test "an occurrence runs from its first letter or digit to its last" {
  expect covered("(Ann), Annual, ANN!", "ann.") == ["Ann", "ANN"]
  expect covered("é: Pay\r\n> them,\u{c}now.", "pay them now") == ["Pay> them,now"]
  expect covered("xSettle for 2000000x", "Settle for 2,000,000") == ["Settle for 2000000"]
  expect covered("{"é".repeat(80)}Ann x", "Ann") == ["Ann"]
}

test "occurrences that overlap are all found" {
  expect covered("no no no, yes", "no no") == ["no no no"]
  expect covered("x{"ab".repeat(9)}ax", "ab".repeat(8)) == ["ab".repeat(9)]
}

test "an occurrence is traced through characters that are read as others" {
  (found, wanted) = each(
    ("cafe\u{301}", "CAFÉ"),
    ("Straße", "strasse"),
    ("\u{fb01}n\u{ad}al", "final"),
    ("Ａｎｎ", "Ann"),
    ("\u{1112}\u{1161}\u{11ab}", "한"),
    ("ｶﾞ", "ガ"),
  )
  expect covered("ß™ İ\n½ e\u{301} «{found}» ß", wanted) == [found]
  expect covered("ß Falcon™ flies", "Falcon") == ["Falcon"]
  expect covered("他说，我们会输的", "我们会输") == ["我们会输"]
}

test "a word keeps its place between any texts" (before: Text, after: Text) {
  expect covered("{before} Falcon {after} FALCON", "falcon")
    == covered(before, "falcon") + ["Falcon"] + covered(after, "falcon") + ["FALCON"]
}

test "a word keeps its place after any character, whole or in its parts" {
  for block in 0..0x200 {
    chars = List.filled_by(256, at => Char.of(u32(block * 256 + at))).filter_map(char => char)
    text = chars.map(char => "{char}{unicode.nfd("{char}")}a{char}\u{301}").join("")
    expect (block, covered("{text} Falcon", "Falcon")) == (block, ["Falcon"])
  }
}

test "an occurrence only stops counting once each of its letters is hidden" {
  (pay, them) = (Span { start: 0, end: 3 }, Span { start: 5, end: 9 })
  expect covered("Pay, them", "pay them", [pay, them]) == []
  expect covered("Pay, them", "pay them", [each(pay, them)]) == ["Pay, them"]
  expect covered("Pay 5them", "pay 5them", [pay, them]) == ["Pay 5them"]
  expect covered("Pay, them. PAY THEM", "pay them", [pay, them]) == ["PAY THEM"]
}

test "an occurrence is placed in a copy of its copies, however the copy came back" (
  printings: Printings,
  handling: Handling,
) {
  var copied = "Now pay\u{c}them all."
  for printing in printings { copied = printing.of(copied) }
  found = covered(handling.of(copied), "Pay them")
  expect found.size == 1 and found[0].starts_with("pay") and found[0].ends_with("them")
}

// ## Numbers

// These are mostly ones, so that drawn texts often have the same digits, divided another way.
table Figure | text: Str {
  one        | "1"
  three      | "111"
  four       | "1111"
  other      | "2"
  letter     | "A"
}

data Group { figure: Figure, gap: Gap }
type Groups = List<Group> where 1 <= it.size <= 6

fn written(groups: [Group]) -> Text {
  groups.map(group => "{group.figure.text}{group.gap.text}").join("")
}

test "figures are found just where a plain model finds them, however either text is divided" (
  parts: List<Groups>,
  wanted: List<Groups>,
  hidden_size: u8,
) {
  set_time_limit(120s)
  text = parts.map(part => written(part)).join(" ")
  original = Original { text, printed: pages.split(text).join("") }
  passages = wanted.map(groups => written(groups))
  finder = finder_of_all(passages)
  hidden = [Span { start: 0, end: hidden_size }]
  found = finder.occurrences(text, hidden)
  for at, passage in passages {
    expected = original.occurrences(passage)
      .map(places => Span { start: places[0], end: places[places.size - 1] + 1 })
      .filter(span => span.end > hidden_size)
    expect (found.get(at) else []) == spans.merged(expected)
  }

  match finder.quoted_by(text, hidden) {
    some(at) => expect found.has(at)
    none => expect found.is_empty()
  }
}

test "a short text needs seven digits to be found however it's divided" {
  expect covered("(555) 867-5309, 5558675309", "555.867.5309") == ["555) 867-5309", "5558675309"]
  expect covered("AB 1234567, ab1234567", "A-B123-4567") == ["AB 1234567", "ab1234567"]
  expect not quotes("125000", "1,250.00") and not quotes("ab123456", "AB 123456")
  expect not quotes("Paid as a bonus", "Asa")
}

test "a number isn't found inside a longer word, which doesn't keep a shorter one from being found" {
  expect not quotes(each("91234567890", "x123-45-6789", "123-45-67890"), "123-45-6789")
  expect finder_of_all(["91234567", "1234567"]).quoted_by("89 123-4567") == 1
}

test "a number is found in other scripts, across sheets and where a row cuts it" {
  expect covered("电话１２３－４５６７。", "1234567") == ["１２３－４５６７"]
  expect covered("é AB-١٢٣-٤٥٦٧", "A B ١٢٣٤٥٦٧") == ["AB-١٢٣-٤٥٦٧"]
  expect covered("SSN 123456789²", "123-45-6789") == ["123456789"]
  expect covered("{"x".repeat(80)}123456789", "123-45-6789") == ["123456789"]
  copied = Printing { lawsuit: :short, is_attachment: false }.of("123-\u{c}4567")
  expect quotes(copied, "1234567") and quotes("1234567", copied)
}
