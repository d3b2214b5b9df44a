// Chooses the folder rules that make the redirect list short. They're only proposals:
// Rules.carry_out adds the exceptions that make them right.
import ./address { Address }
import ./folder_rule { FolderRule, Pattern }
import ./link { Link }
import ./plan { Plan }

// Only the rules that fit the most pages are tried, since each try visits the whole folder.
const tries_per_folder = 8

data Entry {
  place: Address,
  wanted: Link?,
  // The new site uses this address for a new page, or as a target. It may have others like it that
  // the copy lacks, or get some later, so no folder rule may cover it, even with an exception.
  is_off_limits: Bool,
  twin: Address?,      // Its long form, if that has the same fate and so shares its line.
  is_only_form: Bool,  // The new site doesn't have it with a slash added.
}

// Returns whether the address takes a line of its own under this rule.
fn Entry.needs_line(self, rule: FolderRule?) -> Bool {
  rule?.follow(@place) != @wanted and not (@twin is some(long) and rule?.follow(long) != @wanted)
}

// The addresses with one ending, in a folder and below it. Those with a slash and those with no
// ending are kept together, since one rule may cover both.
data Folder { entries: List<Entry>, subfolders: List<Folder>, best: Choice? = none }

// A rule for a folder, and how many rules and exceptions the folder needs if it has that one.
data Choice {
  rule: FolderRule,
  lines: Int,
  unguarded: Int,  // How many addresses with a slash have to stay, if the rule is for no ending.
}

// What a rule for no ending doesn't cover is left to a parent's rule for a slash.
fn Choice.lines_below(self, parent: FolderRule?) -> Int {
  if parent is some(rule) and rule.from.ending == "/" { @lines + @unguarded } else { @lines }
}

pub fn folder_rules(plan: Plan) -> List<FolderRule> {
  var chosen = List<FolderRule>()
  for ending, entries in entries_of(plan).group_by(entry => group_of(entry.place.path)) {
    // The site's top gets no rule. One for /*.php, say, would catch the new site's login page.
    for folder in Folder(Pattern { folder: "/", ending }, entries).subfolders {
      folder.choose_rules(none, edit chosen)
    }
  }

  chosen
}

fn entries_of(plan: Plan) -> List<Entry> {
  targets = Set.of(plan.moves.map((_, target) => target.address))
  Set.of(plan.addresses()).keys().map(place => {
    wanted = plan.moves.get(place)
    long = place.long_form()
    is_twin = long is some(other) and plan.knows(other) and plan.moves.get(other) == wanted
    Entry {
      place,
      wanted,
      is_off_limits: targets.has(place) or (plan.live.has(place) and not plan.staying.has(place)),
      twin: if is_twin { long } else { none },
      is_only_form: not (long is some(other) and plan.live.has(other)),
    }
  })
}

fn group_of(path: Str) -> Text {
  ending = ending_of(path)
  if ending == "" { "/" } else { ending }
}

fn ending_of(path: Str) -> Text {
  if path.ends_with("/") { return "/" }
  file_name = path.cut_last('/').1 else path
  if file_name.cut_last('.').1 is some(extension) { ".{extension}" } else { "" }
}

fn Folder.new(pattern: Pattern, take all: List<Entry>) -> Folder {
  // No rule is proposed where nothing moved, and a log's dead ends may be thousands of folders
  // deep.
  if all.all(entry => entry.wanted is none) { return Folder { entries: all, subfolders: [] } }

  var rules = proposals(pattern, all)
  if pattern.ending == "/" { rules += proposals(Pattern { ..pattern, ending: "" }, all) }
  staying = if rules.any(rule => rule.from.ending == "") { staying_in(pattern, all) } else { 0 }

  // The entries are handed down, since a copy at each level of a deep path takes much memory.
  var entries = List<Entry>(), groups = Map<Text, List<Entry>>()
  for entry in take all {
    (first, rest) = entry.place.path[pattern.folder.size..].trim_suffix("/").cut('/')
    name = copy first
    if rest is none { entries.push(entry) } else { groups.get_or_insert(name, []).push(entry) }
  }

  var subfolders = List<Folder>()
  for name, edit group in groups {
    below = Pattern { ..pattern, folder: "{pattern.folder}{name}/" }
    subfolders.push(Folder(below, replace(edit group, [])))
  }

  var folder = Folder { entries, subfolders }
  choices = rules.map(rule => Choice {
    rule,
    lines: 1 + folder.lines_under(rule),
    unguarded: if rule.from.ending == "" { staying } else { 0 },
  })

  folder.best = choices.min_by(choice => choice.lines)
  folder
}

fn staying_in(pattern: Pattern, entries: [Entry]) -> Int {
  entries.count(entry => entry.wanted is none and pattern.name_in(entry.place.path) is not none)
}

fn proposals(from: Pattern, entries: [Entry]) -> List<FolderRule> {
  var votes = Map<FolderRule, Int>(), covered = 0
  for entry in entries {
    name = from.name_in(entry.place.path) else continue
    if entry.is_off_limits { return [] }
    covered += 1
    target = entry.wanted else continue
    if entry.twin is not none { continue }
    if renaming_to(target, name) is some(to) {
      votes.increment(FolderRule { from, to: :renamed(to) })
    }

    if not target.may_be_home() { votes.increment(FolderRule { from, to: :page(target) }) }
  }

  // A rule for a slash covers the addresses without one too, though they don't speak for it.
  short = Pattern { ..from, ending: "" }
  var is_short_off_limits = false
  for entry in entries {
    if from.ending != "/" or short.name_in(entry.place.path) is none { continue }
    if entry.is_off_limits and entry.is_only_form { is_short_off_limits = true }
    if entry.twin is none and entry.is_only_form { covered += 1 }
  }

  votes.retain((rule, count) => count > 1 and not (is_short_off_limits and rule.covers_short()))

  // A rule that leads to one page also catches addresses that the copy lacks, so it has to be right
  // for most of the folder.
  votes.retain((rule, count) => rule.to is :renamed(_) or count * 2 > covered)
  ranked = votes.entry_list().sorted_by(vote => -vote.value)
  ranked.first_items(tries_per_folder).map(vote => vote.key)
}

// Returns the pattern that makes the target from this name, if there is one.
fn renaming_to(target: Link, name: Str) -> Pattern? {
  if target.address.has_query() or not target.is_plain() { return none }
  ending = ending_of(target.address.path)
  folder = try target.address.path.strip_suffix("{name}{ending}")
  if folder.ends_with("/") { Pattern { folder, ending } } else { none }
}

// Returns the fewest lines that the folder needs if this rule is in force, and it adds none itself.
fn Folder.lines_under(self, rule: FolderRule?) -> Int {
  exceptions = @entries.count(entry => entry.needs_line(rule))
  exceptions + @subfolders.sum(subfolder => {
    lines = subfolder.lines_under(rule)
    if subfolder.best is some(best) { min(best.lines_below(rule), lines) } else { lines }
  })
}

// Adds a subfolder's rule before its parent's, since the first that applies wins.
fn Folder.choose_rules(self, inherited: FolderRule?, edit chosen: List<FolderRule>) {
  own = if @best is some(best) and best.lines_below(inherited) < @lines_under(inherited) {
    some(best.rule)
  } else {
    none
  }

  for subfolder in @subfolders { subfolder.choose_rules(own else inherited, edit chosen) }
  if own is some(rule) { chosen.push(rule) }
}
