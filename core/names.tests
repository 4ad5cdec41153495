test "the labels of real records are recognized" {
  label = each(
    "Mr Speaker:",
    "MR. O’BRIEN :",
    "An hon. Member:",
    "Éamon de Valera:",
    "Q12 Chair:",
    "The Secretary of State for Environment, Food and Rural Affairs (Ms Lee):",
    "Ann Lloyd-Jones (Newcastle upon Tyne) (Lab/Co-op):",
    "Mr Li [holding answer 3 May]:",
    "(Ms Lee):",
    "North) (Con):",
  )

  var known = Known.new()
  expect label_size(label, edit known) == label.size
  line = "{label} I say this: no"
  expect label_size(line, edit known) == label.size
}

test "speech with a colon in it isn't a label" {
  line = each(
    ":",
    "Members will recall this: no",
    "the Minister: no",
    "At 10:30 we rose",
    "[Hon. Members: “No!”]",
    "Government—[Hon. Members: “Oh!”]",
    "Why? Simple: money",
  )

  var known = Known.new()
  for _ in 0..2 { expect label_size(line, edit known) is none }
}

test "a known name doesn't vouch for speech that starts and ends as it does" {
  var known = Known.new()
  expect label_size("The Minister Ann Lee Again Today:", edit known) is not none
  expect label_size("The Minister saw Lee Again Today:", edit known) is none
}
