test "a headline that names a suspect only says that it may have fooled the player" {
  findings = Tray(7).findings().map(found => {
    Finding { ..found, trials: 2, pull: each(-3, 0, 3), pairs_agree: true }
  })

  said = headline(findings)
  expect findings.all(found => said.contains(found.suspect.noun) == found.has_fooled())
  expect said.starts_with("You may have ") == findings.any(found => found.has_fooled())
}
