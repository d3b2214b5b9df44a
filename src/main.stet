// relaunch OLD NEW OUT [--list FILE]
//
// Pairs the pages of an old and a new website, and writes redirects and a review sheet.
import cli
import io
import system
import ./decisions
import ./feasibility
import ./listing { Listing }
import ./loading
import ./matching { Match }
import ./same_files
import ./server_config
import ./settlement { Settlement, settle, suggests_endpoints }
import ./sheet
import ./site { Site }

// Pairs the pages of an old and a new website by content. Writes the redirects for nginx and for
// Apache, and review.csv, which has the evidence and the doubtful matches. To settle one, write
// accept, none or an address in its decision column, and run the command again.
data Options {
  old_site: cli.File,  // a folder with a saved copy of the old site
  new_site: cli.File,  // the same for the new site
  out: cli.File,       // the folder to write to
  list: cli.File?,     // more old addresses, as CSV with the columns address, visits, redirects to
}

Options is cli.Cli {
  old_site as "OLD", new_site as "NEW", out as "OUT", list as "--list FILE"
}

type Failure = bad_input(Text) | write_failed(Text)

fn load(folder: Path) -> Site {
  saved = loading.load(folder) catch e {
    fail Failure.bad_input(match e {
      io.Error(error) => error.unquoted()
      loading.LoadError(:no_pages) => "{folder} has no HTML pages"
      loading.LoadError(:link(name)) => "{folder}/{name} is a link: copy the site with cp -RL first"
    })
  }

  for page in saved.pages {
    if not page.is_readable {
      io.print_error("relaunch: warning: couldn't parse {page.link.text()} in {folder}")
    }
  }

  saved
}

fn read_list(file: Path) -> Listing {
  listing.read(io.read(file)) catch e {
    fail Failure.bad_input(match e {
      io.Error(error) => error.unquoted()
      listing.ListError(error) => "{file}: {error.message}"
    })
  }
}

fn run(old_folder: Path, new_folder: Path, out: Path, list_file: Path?) {
  list: Listing? = if list_file is some(file) { read_list(file) } else { none }
  old_site = load(old_folder)
  new_site = load(new_folder)
  is_inside = (io.is_within(out, old_folder) or io.is_within(out, new_folder)) catch e {
    fail Failure.bad_input(e.unquoted())
  }

  if is_inside { fail Failure.bad_input("{out} is inside one of the sites") }
  var matches = matching.match_site(old_site, new_site.destinations())
  if list is some(listed) {
    copies = same_files.find(listed.addresses.keys(), old_site, new_site) catch e {
      fail Failure.bad_input(e.unquoted())
    }

    matches = matching.with_listed(matches, listed, copies)
  }

  settlement = save(matches, new_site, list, out) catch e {
    fail match e {
      decisions.SheetError(error) => Failure.bad_input("{out}/review.csv: {error.message}")
      io.Error(error) => Failure.write_failed(error.unquoted())
    }
  }

  Console.print(summary(settlement, out))
  if list is some(listed) { Console.print(visits_summary(settlement, listed)) }
}

fn save(matches: [Match], new_site: Site, list: Listing?, out: Path) -> Settlement {
  proved require suggests_endpoints(matches, new_site)

  io.make_folders(out)
  _lock = io.lock("{out}/")  // Two runs at once would otherwise leave a mix of their files.

  // This starts again if the reviewer saves the sheet meanwhile.
  var settled: Settlement? = none
  io.update("{out}/review.csv", earlier => {
    entries = if earlier is some(bytes) { decisions.read_entries(bytes) } else { Map() }
    feasibility.check_entries(entries, matches, new_site)
    settlement = settle(matches, entries, new_site)
    text = sheet.write(settlement.rows, list)
    settled = settlement
    text.into_bytes()
  })

  settlement = settled else panic("the sheet was written")
  io.save("{out}/redirects.nginx.conf", server_config.for_nginx(settlement.rules))
  io.save("{out}/redirects.apache.conf", server_config.for_apache(settlement.rules))
  settlement
}

fn summary(settlement: Settlement, out: Path) -> Text {
  rows = settlement.rows
  rules = settlement.rules
  folders = rules.folders.size.with_noun("folder rule", "folder rules")
  singles = (rules.size() - rules.folders.size).with_noun("single address", "single addresses")
  """
    {rows.size.with_noun("old address", "old addresses")}
      redirected:   {rows.count((_, row) => row.outcome is :redirect(_))} ({folders}, {singles})
      still there:  {rows.count((_, row) => row.outcome is :unchanged)}
      declined:     {rows.count((_, row) => row.outcome is :declined)}
      to review:    {rows.count((_, row) => row.outcome is :review)} (see {out}/review.csv)
    """
}

fn visits_summary(settlement: Settlement, list: Listing) -> Text {
  var kept: listing.Visits = 0
  for place, row in settlement.rows {
    if row.outcome is :redirect(_) | :unchanged { kept += list.visits_to(place) }
  }

  "  visits kept:  {kept} of {list.total_visits()}"
}

pub fn main() -> u8 {
  options = cli.read<Options>("relaunch") catch e { return cli.report(e) }
  list_file = options.list?.path()
  run(
    options.old_site.path(),
    options.new_site.path(),
    options.out.path(),
    list_file,
  ) catch failure {
    (exit_code, message) = match failure {
      :bad_input(text) => (u8(2), text)
      :write_failed(text) => (u8(3), text)
    }

    return io.report(exit_code, "relaunch: {system.unquoted_line(message)}")
  }

  0
}
