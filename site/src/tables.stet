// What the screens with a table share.
//
// A table's search reads its rows' fields, and not its cells. So each screen has a `Row`, with a
// field for any words that a cell makes up, and the cell's column names that in `also_shows`.

// A cell's `match` names every column, and ends with this.
pub fn no_such_column(field: Str) -> Text { panic("no cell is drawn for the column {field}") }
