Mr Speaker: Order. I call the Minister.

The Minister for Rivers (Siân O’Dell): The House has waited long
enough. This Government will spend £1.5 billion—[Hon. Members: “When?”]—
on flood defences, and we will not aban-

14 May 2026                    Flood Defences                    Column 212

don a single village. [Interruption.] Tomorrow I shall re-sign the well-
known agreement with the water companies, and I say to them: we will

Tom Achebe (Eastmoor) (Ind): Resign!
