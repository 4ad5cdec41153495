test "the labels of real records are recognized" {
  label = each(
    "Mr Speaker:",
    "MR. O’BRIEN :",
    "An hon. Member:",
    "Éamon de Valera:",
    "Q12 Chair:",
    "The Secretary of State for Environment, Food and Rural Affairs (Ms Lee):",
    "Ann Lloyd-Jones (Newcastle upon Tyne) (Lab/Co-op):",
    "Mr Li [holding answer 3 May]:",
    "(Ms Lee):",
    "North) (Con):",
  )

  expect label_size(label) == label.size
  expect label_size("{label} I say this: no") == label.size
}

test "speech with a colon in it isn't a label" {
  line = each(
    ":",
    "Members will recall this: no",
    "the Minister: no",
    "At 10:30 we rose",
    "[Hon. Members: “No!”]",
    "Government—[Hon. Members: “Oh!”]",
    "Why? Simple: money",
  )

  expect label_size(line) is none
}
