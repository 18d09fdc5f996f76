// What the command is expected to print.
const reports = embed "reports/"

pub fn whole_report(name: Str) -> Text {
  (_, bytes) = reports.first_where(each => each.0 == "{name}.txt") else panic("it's in reports/")
  bytes.utf8_lossy()
}
