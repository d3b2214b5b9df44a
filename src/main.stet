// Pairs the pages of an old and a new website, and writes redirects and a review sheet.
import cli

// Pairs the pages of an old and a new website by content, and writes redirects.
data Options {}

Options is cli.Cli

fn main() -> u8 {
  _ = cli.read<Options>("relaunch") catch e { return cli.report(e) }
  0
}
