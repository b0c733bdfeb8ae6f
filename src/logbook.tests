// A plain model of the words in the index and the withholding log, for the test of drawn
// corrections. It shares no code with the program, and takes `--quotes withhold` as given.

// These have a page each, in this order.
pub table Filing | text: Str {
  memo           | "Project Falcon"
  quote          | "We call it Project Falcon."
  twin           | "Project Falcon"
  triplet        | "Project Falcon"
  other          | "Lunch is at noon."
}

pub type Wording = first | second | third

// A row, or a retraction. One that has a reason withholds its document.
pub data Ruling { filing: Filing, reason: Wording?, description: Wording? }

data Record { own_reason: Text? = none, description: Text = "", marked_on: Text? = none }

pub type Logbook {
  records: List<Record>,
  original: Filing?,  // the first of the duplicates to be withheld
}

pub fn Logbook.new() -> Logbook {
  Logbook { records: Filing.all.map(_ => Record {}), original: none }
}

pub fn Logbook.apply(edit self, rulings: [Ruling], today: Str) {
  for ruling in rulings {
    at = Int(ruling.filing)
    if ruling.description is some(words) { @records[at].description = words.name }
    reason = ruling.reason else continue
    @records[at].own_reason = reason.name
    if @original is none and ruling.filing.text == Filing.memo.text { @original = ruling.filing }
  }

  if @original is some(source) and @records[Int(Filing.quote)].own_reason is none {
    @records[Int(Filing.quote)].own_reason = "{@reason(source) else ""} (quotes {source.name})"
  }

  for at, filing in Filing.all {
    if @reason(filing) is not none and @records[at].marked_on is none {
      @records[at].marked_on = today
    }
  }
}

// Returns the document whose reason this one has.
fn Logbook.leader(self, filing: Filing) -> Filing {
  is_follower = filing.text == Filing.memo.text and @records[Int(filing)].own_reason is none
  if is_follower { @original else filing } else { filing }
}

fn Logbook.reason(self, filing: Filing) -> Text? { @records[Int(@leader(filing))].own_reason }

pub fn Logbook.descriptions(self) -> List<Text> { @records.map(record => record.description) }

pub fn Logbook.log(self) -> List<Text> {
  Filing.all.filter_map(filing => {
    record = @records[Int(filing)]
    original = if @leader(filing) == filing { "" } else { "{@leader(filing).name}" }
    reason = try @reason(filing)
    date = try record.marked_on
    "{filing.name}: {record.description}|{reason}|{date}|{original}"
  })
}

// Returns the line that's due for each document, up to any colon.
pub fn Logbook.lines_since(self, was: Logbook) -> List<Text> {
  Filing.all.filter_map(filing => {
    at = Int(filing)
    if @records[at] == was.records[at] { return none }
    is_retracted = @records[at].marked_on != was.records[at].marked_on
    "{if is_retracted { "Retracted" } else { "Corrected" }} {filing.name} at ACME-0000000{at + 1}"
  })
}
