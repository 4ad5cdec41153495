fn checked(quotation: Str) -> Text { report(Transcript.new(sitting, rules), quotation) }

const spending = "This Government will spend £1.5 billion—[Hon. Members: “When?”]— on flood "
  + "defences, and we will not aban- 14 May 2026 Flood Defences Column 212 don a single village."

const signing = "Tomorrow I shall re-sign the well- known agreement with the water companies, and "
  + "I say to them: we will"

test "the demo says who said a quotation, in what sentence, and what interrupted them" {
  expect checked("we will not abandon") == """
    “we will not abandon” is verbatim
      Said by The Minister for Rivers (Siân O’Dell), at 214..313
        in “{spending}”
        heading at 233: 14 May 2026 Flood Defences Column 212
    """
}

test "the demo shows what an edit omits, and the heading to cite" {
  expect checked("I shall re-sign the … agreement [sic]") == """
    “I shall re-sign the … agreement [sic]” is edited
      Said by The Minister for Rivers (Siân O’Dell), at 357..398
        in “{signing}”
        under 14 May 2026 Flood Defences Column 212
        … omits “well- known”
        [sic] omits nothing
    """
}

test "the demo shows where a quotation goes wrong" {
  expect checked("Zebras") == "“Zebras” is not found"
  expect checked("We will resign") == """
    “We will resign” is not found
      Only the first 2 words, said by The Minister for Rivers (Siân O’Dell), at 214..221
        in “{spending}”
      Only the first 2 words, said by The Minister for Rivers (Siân O’Dell), at 444..451
        in “{signing}”
        under 14 May 2026 Flood Defences Column 212
    """
}
