// Draws the other promises from the first, that each report follows from the file.
part of possession

proof fn promises_follow(reports: [ClaimReport], heard: [Claim], file: CaseFile) {
  require is_report(reports, heard, file)
  require are_in_order(file.rules), are_appeals_later(file.findings)

  claim keeps_promises(reports, heard, file)

  prove every at, filed in heard {
    every part: Part {
      if is_claimed(part, filed, file) {
        is_candid(reports[at], file, part)
          and if reports[at].verdict is :met(day) { is_deserved(file, part, filed.claimant, day) }
      }
    }
  } by {
    verdict_is_deserved(reports[at], filed, file, part)
    verdict_is_candid(reports[at], filed, file, part)
  }
}
