// A pasted grid's cells, and which of its edges have names.
pub type Row = List<Text> where it.size > 0
pub type Cells = List<Row>

pub data Layout { has_name_row: Bool, has_name_column: Bool, raters_are_columns: Bool = false }

pub const both_edges = Layout { has_name_row: true, has_name_column: true }
pub const no_names = Layout { has_name_row: false, has_name_column: false }

pub spec fn is_rectangle(rows: [List<Text>]) -> Bool {
  every row in rows { row.size == rows[0].size > 0 }
}
