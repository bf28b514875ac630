// What the trainer and the commands tell the user on standard error.
import io

// main prints the message, and exits with 1.
pub data Failure { message: LogLine }

pub Failure is Shown {
  fn text(self) -> LogLine { @message }
}

pub fn report_kept(folder: Path, names: [Text]) {
  for name in names {
    io.print_error(
      "chain: the notebook had changed on disk, and was kept as {folder.display()}/{name}"
    )
  }
}
