// A slow, plain model of a matter, for the test of drawn histories. It follows SPEC.md and
// NOTES.md, and shares no code with the program.
import ./marker { Original }

// Samples with the same subject are duplicates.
pub type Subject =
  | price_list
  | legal_advice
  | reply_to_advice
  | forwarded_reply
  | glued_prices
  | stamped_prices
  | protected_prices
  | email
  | assent
  | dissent

pub table Sample | subject: Subject  | text: Str                        | printed: Str {
  prices         | :price_list       | "Nuts cost 7.\u{c}Bolts cost 9." | "Nuts cost 7.\u{c}Bolts cost 9."
  prices_copy    | :price_list       | "Nuts  cost 7.\r\nBolts cost 9." | "Nuts  cost 7.\nBolts cost 9."
  advice         | :legal_advice     | "Pay them"                       | "Pay them"
  reply          | :reply_to_advice  | "Never!\n> PAY\n> them"          | "Never!\n> PAY\n> them"
  forward        | :forwarded_reply  | "Fwd: never pay them"            | "Fwd: never pay them"
  glued          | :glued_prices     | glued_text                       | glued_printed
  stamped        | :stamped_prices   | stamped_text                     | stamped_text
  protected      | :protected_prices | protected_text                   | protected_text
  mail           | :email            | "From: ann\n\nWe buy in May."    | "From: ann\n\nWe buy in May."
  yes            | :assent           | "Yes\n> We buy in May."          | "Yes\n> We buy in May."
  no             | :dissent          | "No\n> We buy in May."           | "No\n> We buy in May."
}

const glued_text: Text = "{"x".repeat(80)}Nuts cost 7. Bolts cost 9."
const glued_printed: Text = "{"x".repeat(80)}\nNuts cost 7. Bolts cost 9."
const stamped_text: Text = "{old_sheet("Nuts cost 7.", 1)}\u{c}{old_sheet("Bolts cost 9.", 2)}"
const protected_text: Text = stamped_text.replace(".\n\n", ".\n\nCONFIDENTIAL\n")

fn old_sheet(body: Str, page: Int) -> Text {
  "Document OLD-00000001 to OLD-00000002\n\n{body}\n\n{" ".repeat(68)}OLD-0000000{page}"
}

table quotes(subject: Subject, quoted: Subject) -> Bool {
  :reply_to_advice or :forwarded_reply | :legal_advice                  => true
  :forwarded_reply                     | :reply_to_advice               => true
  :glued_prices or :price_list         | :stamped_prices                => true
  :glued_prices or :stamped_prices     | :price_list                    => true
  :glued_prices or :price_list or :stamped_prices | :protected_prices   => true
  :protected_prices                    | :price_list or :stamped_prices => true
  _                                    | _                              => false
}

table quotes_body(subject: Subject, quoted: Subject) -> Bool {
  :assent or :dissent | :email => true
  _                   | _      => false
}

// The value of --quotes.
pub type OnQuotes = refuse | withhold | keep | redact

// What may be redacted. Some of these hide part of a quotation, and others the rest of it.
pub table Phrase | text: Str {
  refusal        | "never pay"
  payee          | "THEM"
  two_pages      | "7, bolts"
  plan           | "we buy in May"
}

fn Sample.original(self) -> Original { Original { text: @text, printed: @printed } }

fn Subject.text(self) -> Str {
  Sample.all.first_where(sample => sample.subject == self)?.text else panic("each has a sample")
}

// What a row says in the legend column, and what that puts on a page.
pub table Protection | cell: Str        | line: Str {
  unprotected        | ""               | ""
  confidential       | "confidential"   | "CONFIDENTIAL\n"
  eyes_only          | "attorneys-only" | "HIGHLY CONFIDENTIAL - ATTORNEYS' EYES ONLY\n"
}

pub data Paper { id: Text, parent: Text?, sample: Sample, is_marked: Bool, protection: Protection }

pub data Numbered { paper: Paper, is_placeholder: Bool, first_page: Int }

pub data ModelVolume { documents: List<Numbered>, limit: Int }

pub data Model {
  volumes: List<ModelVolume> = [],
  withheld: Set<Subject> = Set(),
  passages: List<Text> = [],
  just_kept: Set<Text> = Set(),  // the ids of the quotations that the latest command kept
}

const withheld_notice = "[This document has been withheld.]"
const retracted_notice = "[This page has been retracted.]"

pub fn page_name(page: Int) -> Text { "ACME-{page.zero_pad(8)}" }

fn Numbered.bodies(self, passages: [Text] = []) -> List<Text> {
  if @is_placeholder { return [withheld_notice] }
  @paper.sample.original().marked(passages).split('\u{c}').map(body => "{body}")
}

pub fn Numbered.last_page(self) -> Int { @first_page + @bodies().size - 1 }

// `neighbors` are the documents of the same volume, among which its email has to be.
fn Numbered.sheets(
  self,
  neighbors: [Numbered],
  is_withheld: Bool,
  passages: [Text] = [],
) -> List<Text> {
  var heading = "Document {page_name(@first_page)} to {page_name(@last_page())}"
  if @paper.parent is some(id) {
    email = neighbors.first_where(other => other.paper.id == id) else panic("a family was split")
    heading.add(", attached to {page_name(email.first_page)}")
  }

  var printed = List<Text>()
  for at, body in @bodies(passages) {
    shown: Str = if is_withheld and not @is_placeholder { retracted_notice } else { body }
    legend: Str = if is_withheld or @is_placeholder { "" } else { @paper.protection.line }
    stamp = "{" ".repeat(67)}{page_name(@first_page + at)}"
    printed.push("{heading}\n\n{shown}\n\n{legend}{stamp}\n\u{c}")
  }

  printed
}

// Each sheet needs room for its text or for a notice, whichever is longer.
fn room(documents: [Numbered]) -> Int {
  documents.sum(document => {
    retracted = document.sheets(documents, is_withheld: true)
    document.sheets(documents, is_withheld: false).sum(sheet => max(sheet.size, retracted[0].size))
  })
}

pub fn Model.documents(self) -> List<Numbered> { @volumes.flat_map(volume => volume.documents) }

// Returns what the other side should get as this volume, if it were released now.
pub fn Model.contents(self, at: Size) -> Text {
  documents = @volumes[at].documents
  documents
    .flat_map(document => {
      document.sheets(documents, @withheld.has(document.paper.sample.subject), @passages)
    })
    .join("")
}

// Returns the matter with these papers' marks made, or none if a quotation stops that.
pub fn Model.marked(
  self,
  papers: [Paper],
  on_quotes: OnQuotes,
  retracted: Subject? = none,
) -> Model? {
  var withheld = copy @withheld, just_kept = Set<Text>(), passages = copy @passages
  for paper in papers {
    if paper.is_marked { withheld.add(paper.sample.subject) }
  }

  numbered = @documents().map(document => document.paper)
  for paper in numbered + papers {
    subject = paper.sample.subject
    if withheld.has(subject) { continue }
    is_new = not numbered.any(other => other.id == paper.id)
    original = paper.sample.original()
    wholes = withheld.keys()
      .filter(quoted => quotes(subject, quoted) and original.shows(quoted.text(), @passages))
    has_body = original.shows(Phrase.plan.text, @passages) and withheld.any(quoted => {
      quotes_body(subject, quoted) and (is_new or not @withheld.has(quoted) or quoted == retracted)
    })

    if wholes.is_empty() and not has_body { continue }
    match on_quotes {
      :withhold => withheld.add(subject)
      :keep if wholes.is_empty() => just_kept.add(paper.id)
      :redact => {
        for quoted in wholes { passages.push_unique(quoted.text()) }
        if has_body { passages.push_unique(Phrase.plan.text) }
      }
      else => return none
    }
  }

  Model { ..self, withheld, just_kept, passages }
}

// Returns the matter with the phrase redacted, or none if it's new and in no document.
pub fn Model.redacted(self, phrase: Phrase) -> Model? {
  is_known = @passages.any(passage => marker.key_of(passage) == marker.key_of(phrase.text))
  is_found = @documents().any(document => document.paper.sample.original().shows(phrase.text, []))
  if not is_known and not is_found { return none }
  Model { ..self, passages: @passages + ["{phrase.text}"] }
}

fn Model.has_other_legend(self, paper: Paper) -> Bool {
  paper.protection is not :unprotected and @documents().any(document => {
    document.paper.id == paper.id and document.paper.protection != paper.protection
  })
}

// Returns the matter with this batch packed, or none if it's refused.
pub fn Model.packed(self, families: [List<Paper>], limit: Int, on_quotes: OnQuotes) -> Model? {
  var next = try @marked(families.flat_map(family => family), on_quotes)
  for family in families {
    if family.any(paper => @has_other_legend(paper)) { return none }
    if @documents().any(document => document.paper.id == family[0].id) { continue }
    var documents = List<Numbered>()
    for paper in family {
      first_page = ((next.documents() + documents).last()?.last_page() else 0) + 1
      documents.push(Numbered {
        paper,
        is_placeholder: next.withheld.has(paper.sample.subject),
        first_page,
      })
    }

    if room(documents) > limit { return none }
    last = next.volumes.size - 1
    if last >= @volumes.size and room(next.volumes[last].documents + documents) <= limit {
      next.volumes[last].documents.extend(documents)
    } else {
      next.volumes.push(ModelVolume { documents, limit })
    }
  }

  next
}
