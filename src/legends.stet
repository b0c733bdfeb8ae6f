// What a protective order needs each page of a document to say.

// `cell` is its value in review.csv.
pub table Legend | cell: Str        | words: Str {
  absent         | ""               | ""
  confidential   | "confidential"   | "CONFIDENTIAL"
  attorneys_only | "attorneys-only" | "HIGHLY CONFIDENTIAL - ATTORNEYS' EYES ONLY"
}

pub fn Legend.line(self) -> Text {
  if self is :absent { "" } else { "{@words}\n" }
}
