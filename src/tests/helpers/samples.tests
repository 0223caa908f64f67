// The files in book/, and ways to write small ones.

pub const clan_text: Str = embed "../../../book/clan.csv"
pub const terms_text: Str = embed "../../../book/terms.csv"

pub const bad_date_message: Text = "born must be like 1902, 1902-03 or 1902-03-15, with a year of "
  + "three or four digits from 001 to 9998. Leave an unknown date blank"

// Makes a clan file of these rows. The first row is on line 2.
pub fn clan_file(rows: [Str]) -> Text {
  "number,name,sex,generation,born,rank,father,mother,adoptive_father,adoptive_mother,spouses\n"
    + rows.join("\n")
}

// Makes a table of these rows. It has a distance column if its first row has three cells.
pub fn table_file(rows: [Str]) -> Text {
  has_distance = rows.first()?.count(",") == 2
  "path,term{if has_distance { ",distance" } else { "" }}\n{rows.join("\n")}"
}
