test "the demo says who said a quotation, and what interrupted them" {
  transcript = Transcript.new(sitting, rules)
  expect report(transcript, "We will resign") == "“We will resign” isn't in the record"
  expect report(transcript, "we will not abandon") == """
    “we will not abandon” was said by The Minister for Rivers (Siân O’Dell), at 214..313
      heading at 233: 14 May 2026 Flood Defences Column 212
    """
}
