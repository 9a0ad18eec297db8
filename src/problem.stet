// Why one of a recording's files can't be used.
pub data Problem { file: Text, reason: Text }

pub Problem is Shown {
  fn text(self) -> Text { "{@file}: {@reason}" }
}
