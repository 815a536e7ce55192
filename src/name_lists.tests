// Whatever the names, each list of them in either report has to read back as just those names.
import ./plant { Name, Plant, Site }
import ./report
import ./rose_report
import ./samples { run_with, wind_with, yard, yard_with_leaks, year_with }
import ./year { Year }

table Piece | text: Str {
  letter    | "a"
  comma     | ","
  quote     | `"`
  space     | " "
  separator | ", "
}

type Pieces = List<Piece> where it.size <= 3
data Spelling { before: Pieces, after: Pieces }
type Spellings = List<Spelling> where 1 <= it.size <= 4

// The letter in the middle keeps the name from being blank.
fn Spelling.name(self) -> Name {
  (@before + [Piece.letter] + @after).map(piece => "{piece.text}").join("")
}

// Reads the name at the start of a list, and returns it with what follows it.
fn read_name(list: Str) -> (Text, Str) {
  if not list.starts_with(`"`) {
    end = list.find_or_end(',')
    return ("{list[..end]}", list[end..])
  }

  var name = "", rest = list
  while rest.strip_prefix(`"`) is some(inside) {
    (part, after) = inside.cut('"')
    rest = after else panic("a quote is left open")
    name.add(part)
    if rest.starts_with(`"`) { name.add(`"`) }
  }

  // Any other name has to be printed as it is.
  expect name.has(',') or name.starts_with(`"`)
  (name, rest)
}

fn read_list(list: Str) -> List<Text> {
  (name, rest) = read_name(list)
  if rest.is_empty() { return [name] }
  expect rest.starts_with(", ")
  [name] + read_list(rest[2..])
}

// The names in a table's last column, in its first row.
fn listed_under(title: Str, printed: Str) -> List<Text> {
  lines = printed.lines()
  at = lines.find_where(line => line.ends_with("  {title}")) else panic("no such column")
  read_list(lines[at + 1][lines[at].size - title.size..])
}

fn last_resorts(printed: Str) -> List<Text> {
  lists = printed.lines().filter_map(line => line.strip_prefix("Chosen as a last resort: "))
  read_list(lists[0].trim_suffix("."))
}

test "each list of names reads back as those names" (spellings: Spellings) {
  names = spellings.map(spelling => spelling.name())
  expected = names.map(name => "{name}")
  plant = Plant {
    ..yard_with_leaks(names),
    sites: names.map(name => Site { ..yard().sites[0], name, avoid: true }),
  }

  all_at_one_site = [run_with(List.filled_by(names.size, leak => (0, leak, 1)))]
  expect listed_under("Catches", report.report_for(plant, all_at_one_site)) == expected
  expect listed_under("Needed for", rose_report.report_for(plant, year_with(all_at_one_site)))
    == expected

  missed = Year { run_count: 1, winds: names.map(name => wind_with(name, 1, [run_with([])])) }
  expect listed_under("Uncatchable in", rose_report.report_for(plant, missed)) == expected

  each_at_its_own = [run_with(List.filled_by(names.size, leak => (leak, leak, 1)))]
  expect last_resorts(report.report_for(plant, each_at_its_own)) == expected
  expect last_resorts(rose_report.report_for(plant, year_with(each_at_its_own))) == expected
}
