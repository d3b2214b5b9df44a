// Chooses the folder rules that make the redirect list short. They're only proposals:
// Rules.carry_out adds the exceptions that make them right.
import ./address { Address }
import ./folder_rule { FolderRule, Pattern }
import ./plan { Plan }

// Only the rules that fit the most pages are tried, since each try visits the whole folder.
const tries_per_folder = 8

data Entry {
  place: Address,
  wanted: Address?,
  // The new site uses this address for a new page, or as a target. It may have others like it that
  // the copy lacks, or get some later, so no folder rule may cover it, even with an exception.
  is_off_limits: Bool,
}

// The addresses with one ending, in a folder and below it.
data Folder { entries: List<Entry>, subfolders: List<Folder>, best: Choice? = none }

// A rule for a folder, and how many rules and exceptions the folder needs if it has that one.
data Choice { rule: FolderRule, lines: Int }

pub fn folder_rules(plan: Plan) -> List<FolderRule> {
  var chosen = List<FolderRule>()
  for ending, entries in entries_of(plan).group_by(entry => ending_of(entry.place.path)) {
    // The site's top gets no rule. One for /*.php, say, would catch the new site's login page.
    for folder in Folder(Pattern { folder: "/", ending }, entries).subfolders {
      folder.choose_rules(none, edit chosen)
    }
  }

  chosen
}

fn entries_of(plan: Plan) -> List<Entry> {
  targets = Set.of(plan.moves.values())
  Set.of(plan.addresses()).keys().map(place => Entry {
    place,
    wanted: plan.moves.get(place),
    is_off_limits: targets.has(place) or (plan.live.has(place) and not plan.staying.has(place)),
  })
}

fn ending_of(path: Str) -> Text {
  if path.ends_with("/") { return "/" }
  file_name = path.cut_last('/').1 else path
  if file_name.cut_last('.').1 is some(extension) { ".{extension}" } else { "" }
}

fn Folder.new(pattern: Pattern, all: [Entry]) -> Folder {
  // No rule is proposed where nothing moved, and a log's dead ends may be thousands of folders
  // deep.
  if all.all(entry => entry.wanted is none) { return Folder { entries: all, subfolders: [] } }

  var entries = List<Entry>(), groups = Map<Text, List<Entry>>()
  for entry in all {
    (first, rest) = entry.place.path[pattern.folder.size..].trim_suffix("/").cut('/')
    if rest is none { entries.push(entry) } else { groups.get_or_insert(first, []).push(entry) }
  }

  subfolders = groups.map((name, group) => {
    Folder(Pattern { ..pattern, folder: "{pattern.folder}{name}/" }, group)
  })

  var folder = Folder { entries, subfolders }
  choices =
    proposals(pattern, all).map(rule => Choice { rule, lines: 1 + folder.lines_under(rule) })
  folder.best = choices.min_by(choice => choice.lines)
  folder
}

fn proposals(from: Pattern, entries: [Entry]) -> List<FolderRule> {
  var votes = Map<FolderRule, Int>(), covered = 0
  for entry in entries {
    name = from.name_in(entry.place.path) else continue
    if entry.is_off_limits { return [] }
    covered += 1
    target = entry.wanted else continue
    if renaming_to(target, name) is some(to) {
      votes.increment(FolderRule { from, to: :renamed(to) })
    }

    if not target.may_be_home() { votes.increment(FolderRule { from, to: :page(target) }) }
  }

  // A rule that leads to one page also catches addresses that the copy lacks, so it has to be right
  // for most of the folder.
  votes.retain((rule, count) => rule.to is :renamed(_) or count * 2 > covered)
  ranked = votes.entry_list().sorted_by(vote => -vote.value)
  ranked.first_items(tries_per_folder).map(vote => vote.key)
}

// Returns the pattern that makes the target from this name, if there is one.
fn renaming_to(target: Address, name: Str) -> Pattern? {
  if target.has_query() { return none }
  ending = ending_of(target.path)
  folder = try target.path.strip_suffix("{name}{ending}")
  if folder.ends_with("/") { Pattern { folder, ending } } else { none }
}

// Returns the fewest lines that the folder needs if this rule is in force, and it adds none itself.
fn Folder.lines_under(self, rule: FolderRule?) -> Int {
  exceptions = @entries.count(entry => rule?.follow(entry.place) != entry.wanted)
  exceptions + @subfolders.sum(subfolder => {
    lines = subfolder.lines_under(rule)
    if subfolder.best is some(best) { min(best.lines, lines) } else { lines }
  })
}

// Adds a subfolder's rule before its parent's, since the first that applies wins.
fn Folder.choose_rules(self, inherited: FolderRule?, edit chosen: List<FolderRule>) {
  own = if @best is some(best) and best.lines < @lines_under(inherited) {
    some(best.rule)
  } else {
    none
  }

  for subfolder in @subfolders { subfolder.choose_rules(own else inherited, edit chosen) }
  if own is some(rule) { chosen.push(rule) }
}
