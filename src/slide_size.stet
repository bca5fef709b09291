// How large a talk's slides are.

// A size leaves room for a heading and one short item, and is no larger than a terminal could be.
pub type Columns = Int where 16 <= it <= 1000
pub type Rows = Int where 4 <= it <= 1000
pub data SlideSize { columns: Columns = 60, rows: Rows = 16 }
