// Finds rows of numbers that could be taken for more than one grid. They're refused, since a guess
// might put floor where there's a wall or unexplored space.

pub table Doubt  | advice: Str {
  may_be_symbols | "could be numbers or cells. Write ? for unexplored, or put commas between the numbers."
  blank_number   | "has a blank where a number should be. Write -1 for unexplored."
  not_one_row    | "should have one whole row, in its own brackets."
}

// The first doubt, and the place in `rows` of the one that raises it.
pub fn find(rows: [Text]) -> (Int, Doubt)? {
  are_symbols_too = rows.all(row => row.bytes.all(byte => byte is '0' | '1' | ' '))
  are_lists = rows.sum(row => row.bytes.count(byte => byte == '[')) > 1
  separator = separator_in(rows)
  for index, row in rows {
    if are_symbols_too and row.words().list().any(word => word is not "0" | "1" | "100") {
      return (index, :may_be_symbols)
    }

    first = row.bytes.find_where(byte => byte.is_digit()) else continue
    last = row.bytes.find_last_where(byte => byte.is_digit()) else panic("there's a first")
    if are_lists and not is_one_list(row.bytes, first, last) { return (index, :not_one_row) }
    if separator is some(mark) and has_blank(row.bytes[..last + 1], mark) {
      return (index, :blank_number)
    }
  }

  none
}

// Spaces may only line the numbers up, so a blank shows just between commas or tabs.
fn separator_in(rows: [Text]) -> u8? {
  if rows.any(row => row.has(',')) { return ',' }
  if rows.any(row => row.trim().has('\t')) { '\t' } else { none }
}

// The row's digits are from `first` to `last`.
fn is_one_list(row: [u8], first: Int, last: Int) -> Bool {
  row[..first].has('[') and row[last..].has(']') and not row[first..last].any(it => it is '[' | ']')
}

fn has_blank(row: [u8], separator: u8) -> Bool {
  inside = row.cut_last('[').1 else row
  inside.split(separator).list().any(field => field.trim().is_empty())
}
