// Which rows each caller may reach. A statement can name a table only through this module.
import sql
import server/tables

pub type Divisions {}
Divisions is tables.Shared { name = "division" }

// Anyone may see which divisions have been called.
pub fn divisions() -> sql.Rows<Divisions> { Divisions.rows().read_only() }
