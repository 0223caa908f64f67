// Helpers that several modules' tests share.

pub const clan_text: Str = embed "../book/clan.csv"
pub const terms_text: Str = embed "../book/terms.csv"

// Makes a clan file of these rows. The first row is on line 2.
pub fn clan_file(rows: [Str]) -> Text {
  "number,name,sex,generation,born,rank,father,mother,adoptive_father,adoptive_mother,spouses\n"
    + rows.join("\n")
}
