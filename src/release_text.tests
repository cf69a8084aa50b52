// Writes a release's lines as text, for tests to compare.
import ./release { Line, Release }

// Such as "North/all".
pub fn line_name(release: Release, line: Line) -> Text {
  release.labels(line).map(label => "{label}").join("/")
}

// Such as "all/all 60, North/all hidden".
pub fn summary(release: Release) -> Text {
  release.lines
    .map(line => {
      figure = line.total.map(total => "{total.amount}") else "hidden"
      "{line_name(release, line)} {figure}"
    })
    .join(", ")
}

pub fn hidden_names(release: Release) -> Text {
  release.lines.filter(line => line.total is none).map(line => line_name(release, line)).join(", ")
}
