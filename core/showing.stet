// Writes tables and reports for people to read.

import json
import unicode
import ./comparisons
import ./gaps { Gap }
import ./reports { Report }
import ./space { Condition, Field, Region, Value }
import ./tables { Decision, Table }

// The text lists this many gaps, and says how many more there are.
const gaps_to_list = 5

// A field, or a comparison as if it were one.
type Column { field: Field, is_ratio: Bool }

fn columns_of(table: Table) -> List<Column> {
  all = comparisons.columns(table.fields, table.comparisons)
  List.filled_by(all.size, at => Column {
    field: all[at],
    is_ratio: table.comparisons.get(at - table.fields.size)?.operation is some(:ratio(_)),
  })
}

pub fn table_text(table: Table) -> Text { unicode.format_table(cells(table), []) }

// A heading and then the rows, with just the columns that some row depends on.
fn cells(table: Table) -> List<List<Text>> {
  var lines: List<List<Text>> = [["row"]]
  for at, _ in table.rows { lines.push(["{at}"]) }
  for place, column in columns_of(table) {
    if not matters(table, place, column) { continue }
    lines[0].push(word(column.field.name))
    for at, row in table.rows {
      lines[at + 1].push(condition_text(row.region.conditions[place], column))
    }
  }

  lines[0].push("outcome")
  for at, row in table.rows { lines[at + 1].push(decision_text(row.decision)) }
  lines
}

fn matters(table: Table, place: Size, column: Column) -> Bool {
  proved require place < table.fields.size + table.comparisons.size

  table.rows.any(row => not is_any(row.region.conditions[place], column.field))
}

// The columns that no row depends on, even through a comparison.
fn idle_names(table: Table) -> List<Text> {
  var idle = List<Text>()
  for place, column in columns_of(table) {
    if not matters(table, place, column) {
      idle.push(column.field.name)
    } else if table.comparisons.get(place - table.fields.size) is some(comparison) {
      idle.retain(name => name != comparison.first and name != comparison.second)
    }
  }

  idle
}

// A table that was edited by hand may list names in any order, or twice.
fn is_any(condition: Condition, field: Field) -> Bool {
  condition == field.values
    or (condition is :one_of(names)
      and field.values is :one_of(all)
      and names.size >= all.size
      and space.without(all, names).is_empty())
}

pub fn report_text(report: Report) -> Text {
  fields = report.table.fields
  columns = columns_of(report.table)
  var lines = cells(report.table)
  lines[0].push("observations")
  for at, support in report.support { lines[at + 1].push("{support.size}") }
  var text = unicode.format_table(lines, [])

  idle = idle_names(report.table)
  if not idle.is_empty() { text += section("No effect was seen from:", [[words(idle)]]) }

  text += section(
    "Hidden dependency, since one input gave different outcomes:",
    report.conflicts.map(conflict => [
      input_text(conflict.input, fields),
      words(conflict.outcomes),
    ]),
  )

  text += section(
    "Largest unexplored regions:",
    report.unexplored.first_items(gaps_to_list).map(gap => gap_cells(gap, columns)),
  )
  if report.unexplored.size > gaps_to_list {
    text += "and {report.unexplored.size - gaps_to_list} more\n"
  }

  text
}

fn section(heading: Str, lines: [List<Text>]) -> Text {
  if lines.is_empty() { "" } else { "\n{heading}\n{unicode.format_table(lines, [])}" }
}

fn gap_cells(gap: Gap, columns: [Column]) -> List<Text> {
  proved require gap.region.conditions.size == columns.size

  share: Text = if gap.share < 0.0001 { "<0.01%" } else { "{(gap.share * 100.0).to_fixed(2)}%" }
  reason: Text = match gap.reason {
    :no_support => "no observations"
    :untried_values(field) => "untried {word(field)}"
    :between_observations => "between observations"
  }

  ["row {gap.row}", share, reason, region_text(gap.region, columns)]
}

fn region_text(region: Region, columns: [Column]) -> Text {
  proved require region.conditions.size == columns.size

  var parts = List<Text>()
  for at, column in columns {
    condition = region.conditions[at]
    if not is_any(condition, column.field) {
      parts.push("{word(column.field.name)} {condition_text(condition, column)}")
    }
  }

  if parts.is_empty() { "every input" } else { parts.join("; ") }
}

fn input_text(input: [Value], fields: [Field]) -> Text {
  proved require input.size == fields.size

  List
    .filled_by(fields.size, at => match input[at] {
      :number(number) => "{word(fields[at].name)} {number}"
      :category(name) => "{word(fields[at].name)} {word(name)}"
    })
    .join("; ")
}

fn condition_text(condition: Condition, column: Column) -> Text {
  field = column.field
  if is_any(condition, field) { return "any" }
  match condition {
    :between(low, high) if column.is_ratio => ratio_text(low, high, field.values)
    :between(low, high) if low == high => "{low}"
    :between(low, high) if field.values is :between(least, _) and low == least => "<= {high}"
    :between(low, high) if field.values is :between(_, most) and high == most => ">= {low}"
    :between(low, high) => "{low} to {high}"
    :one_of(names) if field.values is :one_of(all) and names.size > 2 * (all.size - names.size) => {
      "all but {words(space.without(all, names))}"
    }
    :one_of(names) => words(names)
  }
}

// The ends are in half steps, so an odd one leaves out the whole number beside it.
fn ratio_text(low: Int, high: Int, values: Condition) -> Text {
  (has_low, has_high) = (low % 2 == 0, high % 2 == 0)
  from: Text = if has_low { ">= {low / 2}" } else { "> {low / 2}" }
  to: Text = if has_high { "<= {high / 2}" } else { "< {high / 2 + 1}" }
  match values {
    _ if has_low and low == high => "{low / 2}"
    :between(least, _) if low == least => to
    :between(_, most) if high == most => from
    _ if has_low and has_high => "{low / 2} to {high / 2}"
    else => "{from} and {to}"
  }
}

fn decision_text(decision: Decision) -> Text {
  match decision {
    :always(outcome) => word(outcome)
    :varies(outcomes) => "varies: {words(outcomes)}"
    :unknown => "(unknown)"
  }
}

fn words(names: [Text]) -> Text { names.map(name => word(name)).join(", ") }

// Quotes a name that could be taken for the table's own wording, for two names, or for another
// name.
fn word(name: Str) -> Text {
  is_plain = not name.is_empty()
    and name == name.trim()
    and name != "any"
    and not name.starts_with("all but ")
    and not name.contains("  ")
    and not name.chars.any(c => c is ',' | ';' | ':' | '"' | '(' or is_hidden(c))
  if is_plain { return name }

  var quoted = ""
  for c in json.quote(name).chars {
    if is_hidden(c) { quoted.add("\\u\{{Int(c).hex(1)}}") } else { quoted.push_char(c) }
  }

  quoted
}

// A reader couldn't see it, or tell it from a space or from others of its kind.
fn is_hidden(c: Char) -> Bool {
  not unicode.is_printable(c) or unicode.is_default_ignorable(c)
}
