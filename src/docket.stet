// Keeps a case file's findings by the record that each is about.
import ./records { Finding, Name }

pub type Docket { by_record: Map<Name, List<Finding>> }

pub fn Docket.new(findings: [Finding]) -> Docket {
  Docket { by_record: findings.group_by(finding => finding.record) }
}

pub fn Docket.about(self, record: Name) -> [Finding] {
  if @by_record.get(record) is some(found) { found } else { [] }
}
