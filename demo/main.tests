fn checked(quotation: Str) -> Text { report(Transcript.new(sitting, rules), quotation) }

test "the demo says who said a quotation, and what interrupted them" {
  expect checked("we will not abandon") == """
    “we will not abandon” is verbatim
      Said by The Minister for Rivers (Siân O’Dell), at 214..313
        heading at 233: 14 May 2026 Flood Defences Column 212
    """
}

test "the demo shows what an edit omits, and the heading to cite" {
  expect checked("I shall re-sign the … agreement [sic]") == """
    “I shall re-sign the … agreement [sic]” is edited
      Said by The Minister for Rivers (Siân O’Dell), at 357..398
        under 14 May 2026 Flood Defences Column 212
        … omits “well- known”
        [sic] omits nothing
    """
}

test "the demo shows where a quotation goes wrong" {
  expect checked("Zebras") == "“Zebras” is not found"
  expect checked("We will resign") == """
    “We will resign” is not found
      Only the first 2 words, said by The Minister for Rivers (Siân O’Dell), at 214..221
      Only the first 2 words, said by The Minister for Rivers (Siân O’Dell), at 444..451
        under 14 May 2026 Flood Defences Column 212
    """
}
