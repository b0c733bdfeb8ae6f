// The index and the withholding log, and correcting the words in them.
import csv
import tasks
import time
import server/scenarios { Peers, set_peer, write_file }
import ../fake_portal { FakePortal }
import ../logbook { Filing, Logbook, Ruling, Wording }
import ../main { pack_one, pack_two, retract_prices, with_both_released, with_matter }
import ./batches { Item, pack_recall, recall, recall_mail, recall_reply, write_batch, write_single }
import ./steps { logged, output, published, refusal, run_all }

with scenarios
with Peers = FakePortal {}

test "the index has every document, and the log has those that are withheld" {
  with_matter(() => {
    run_all([pack_one, pack_two, retract_prices])
    expect output("index m").starts_with("\u{feff}")
    columns = "first_page,last_page,pages,volume,id,parent,treatment,description"
    expect output("index m").lines() == [
      columns,
      "ACME-00000001,ACME-00000001,1,ACME-VOL001,mail,,produced,Cover email",
      "ACME-00000002,ACME-00000003,2,ACME-VOL001,prices,mail,retracted,Price list",
      `ACME-00000004,ACME-00000004,1,ACME-VOL001,advice,mail,withheld,"Advice, from counsel"`,
      "ACME-00000005,ACME-00000005,1,ACME-VOL002,minutes,,produced,",
      "ACME-00000006,ACME-00000006,1,ACME-VOL003,prices2,,retracted,",
      "ACME-00000007,ACME-00000007,1,ACME-VOL003,advice2,,withheld,",
    ]
    expect csv.rows(output("log m"), ',').map(row => "{row[0]} {row[4]}: {row[8..].join("|")}") == [
      "first_page id: reason|marked_on|duplicate_of",
      "ACME-00000002 prices: trade secret|2027-03-01|",
      "ACME-00000004 advice: privileged|2027-03-01|",
      "ACME-00000006 prices2: trade secret|2027-03-01|prices",
      "ACME-00000007 advice2: privileged|2027-03-01|advice",
    ]
  })
}

test "packing again corrects a reason and a description, and keeps the date" {
  with_matter(() => {
    write_batch("recall", recall)
    _ = output("{pack_recall} --quotes keep")
    _ = tasks.sleep(48h)
    advice = Item { ..recall[0], reason: "privileged", description: "Email giving legal advice" }
    write_batch("recall", [advice, Item { id: "reply", text: recall_reply }])
    expect output(pack_recall) == "Corrected advice at ACME-00000001\n"
    expect output(pack_recall) == "Nothing is new.\n"
    write_file("recall/review.csv", "id,file,parent,decision,reason\nreply,reply,,produce,")
    expect output(pack_recall) == "Nothing is new.\n"
    expect output("index m").lines()[1..] == [
      "ACME-00000001,ACME-00000001,1,ACME-VOL001,advice,,withheld,Email giving legal advice",
      "ACME-00000002,ACME-00000002,1,ACME-VOL001,reply,,produced,Reply",
    ]
    expect logged() == ["advice: Email giving legal advice|privileged|2027-03-01|"]
  })
}

test "retracting again corrects a reason, which a duplicate follows until it has its own" {
  with_both_released(() => {
    released = copy Peers.released
    _ = tasks.sleep(48h)
    expect output("retract m advice --reason private").lines()
      == ["Corrected advice at ACME-00000004", "No released volume has the retracted text."]
    expect logged()[1] == "advice2: |private|2027-03-01|advice"
    expect output("retract m advice2 --reason own").starts_with("Corrected advice2 at")
    _ = output("retract m advice --reason last")
    expect logged()
      == ["advice: Advice, from counsel|last|2027-03-01|", "advice2: |own|2027-03-01|"]
    expect Peers.released == released
  })
}

test "a refused command corrects nothing, and Corrected comes before Kept" {
  with_matter(() => {
    write_batch("recall", [
      Item { id: "reply", text: recall_reply, description: "Old" },
      Item { id: "advice", text: recall_mail, description: "Old" },
    ])
    _ = output(pack_recall)
    write_batch("recall", recall)
    expect refusal(pack_recall).contains("reply quotes advice")
    expect output("index m").count("Old") == 2
    expect output("{pack_recall} --quotes keep").lines() == [
      "Corrected reply at ACME-00000001",
      "Kept reply at ACME-00000001: quotes advice",
      "Retracted advice at ACME-00000002: trade secret",
    ]
    expect refusal("retract m advice --reason other").contains("reply quotes advice")
    expect logged() == ["advice: Email about the recall|trade secret|2027-03-01|"]
  })
}

test "a document that was discarded takes its new reason" {
  with_matter(() => {
    for reason in ["old", "new"] {
      write_single("memo", "Project Falcon", reason: "{reason}")
      expect output("pack m memo --limit 1M").lines()[0]
        == "Withheld memo at ACME-00000001: {reason}"
      _ = output("discard m")
    }
  })
}

test "a correction during a delivery is kept, and causes no second revision" {
  with_matter(() => {
    write_batch("recall", recall)
    _ = output("{pack_recall} --quotes keep")
    shown = output("show m ACME-VOL001")
    write_batch("recall", [Item { ..recall[0], reason: "privileged", description: "Advice" }])
    set_peer("portal", :slow(1s))
    delay = 500ms + 1s * each(0..6)
    _ = tasks.all(
      () => output("deliver m"),
      () => {
        _ = tasks.sleep(delay)
        output(pack_recall)
      },
    )
    expect logged() == ["advice: Advice|privileged|2027-03-01|"]
    expect published() == shown and Peers.released.values()[0].release.revision == 1
  })
}

type Rulings = List<Ruling> where 1 <= it.size <= 4
type Amendment = pack(Rulings) | retract(Filing, Wording)
type Amendments = List<Amendment> where 3 <= it.size <= 6

fn pack_rulings(rulings: [Ruling]) -> Text {
  items = rulings.map(ruling => Item {
    id: ruling.filing.name,
    text: ruling.filing.text,
    reason: ruling.reason?.name else "",
    description: ruling.description?.name else "",
  })

  write_batch("filings", items)
  output("pack m filings --limit 1M --quotes withhold")
}

// Makes the amendment in the model and in the matter, and returns what the command printed.
fn Amendment.make(self, edit book: Logbook) -> Text {
  today = "{time.date(Clock.now())}"
  match self {
    :pack(drawn) => {
      rulings = Map.of(drawn, ruling => (ruling.filing, ruling)).values()  // No id is listed twice.
      book.apply(rulings, today)
      pack_rulings(rulings)
    }
    :retract(filing, reason) => {
      book.apply([Ruling { filing, reason, description: none }], today)
      output("retract m {filing.name} --reason {reason.name} --quotes withhold")
    }
  }
}

test "the index and the log have the latest words, and corrections change nothing else" (
  amendments: Amendments,
) {
  set_time_limit(120s)
  with_matter(() => {
    var book = Logbook()
    _ = pack_rulings(Filing.all.map(filing => Ruling { filing, reason: none, description: none }))
    _ = output("deliver m")
    for amendment in amendments {
      _ = tasks.sleep(24h)
      was = copy book
      volume = output("status m") + output("show m ACME-VOL001")
      printed = amendment.make(edit book)
      expect printed.lines().filter(line => line.contains(" at ")).map(line => "{line.cut(':').0}")
        == book.lines_since(was)
      expect logged() == book.log()
      expect csv.rows(output("index m"), ',')[1..].map(row => row[7]) == book.descriptions()
      if book.log().size == was.log().size {
        expect output("status m") + output("show m ACME-VOL001") == volume
        expect not printed.contains("VOL001")
      }

      _ = output("deliver m")
    }
  })
}
