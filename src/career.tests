test "each title covers its range of marks" {
  (lowest, highest, words) = each(
    (450, 500, "Funder's Darling"),
    (350, 449, "Trusted Pair of Hands"),
    (200, 349, "Hopeful Applicant"),
    (100, 199, "Cherry Picker"),
    (0, 99, "Data Torturer"),
  )

  for marks in lowest..=highest { expect title_for_marks(marks).words == words }
}
